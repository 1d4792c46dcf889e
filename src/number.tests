const usual: List<Convention> = [:colombian, :english]

fn number_of(text: Str, conventions: [Convention]) -> Number {
  var number = Number.new(conventions)
  for byte in text.bytes {
    match byte {
      '.' => number.push_mark(:dot)
      ',' => number.push_mark(:comma)
      '\'' => number.push_mark(:apostrophe)
      ' ' => number.push_mark(:space)
      else => _ = number.read([byte], 0, 1)
    }
  }

  number
}

fn cents(text: Str) -> Reading { number_of(text, usual).reading(2, false) }

test cents {
  "500"           => :one(:exact(50_000))
  "1.500"         => :two(Both { decimal_comma: :exact(150_000), decimal_dot: :exact(150) })
  "1,234"         => :two(Both { decimal_comma: :between(123), decimal_dot: :exact(123_400) })
  "1500.000"      => :two(Both { decimal_comma: :exact(150_000_000), decimal_dot: :exact(150_000) })
  "1.234,56"      => :decisive(:exact(123_456), :decimal_comma)
  "1,234.56"      => :decisive(:exact(123_456), :decimal_dot)
  "12,5"          => :decisive(:exact(1250), :decimal_comma)
  "0001234.50"    => :decisive(:exact(123_450), :decimal_dot)
  "1.234.567"     => :decisive(:exact(123_456_700), :decimal_comma)
  "1'234.567"     => :decisive(:exact(123_456_700), :decimal_comma)
  "1,234'567,890" => :decisive(:exact(123_456_789_000), :decimal_dot)
  "0.500"         => :one(:exact(50))
  "1'500"         => :unreadable
  "1.23.456"      => :unreadable
  "1.234,567.8"   => :unreadable
  "1 234"         => :unreadable
}

test "only the configured conventions are tried" {
  expect number_of("1.500", [:colombian]).reading(0, false) is :decisive(:exact(1500), _)
  expect number_of("1,234.56", [:colombian]).reading(2, false) == :unreadable
  expect number_of("1 234", [:french, :english]).reading(0, false) == :one(:exact(1234))
  expect number_of("1'234.567", [:colombian, :swiss]).reading(3, false)
    == :two(Both { decimal_comma: :exact(1_234_567_000), decimal_dot: :exact(1_234_567) })
}

// The plain version cuts the text at its marks. It returns the value in ten-thousandths.
fn plain_value(text: Str, convention: Convention) -> Int? {
  (decimal, thousands, millions) = match convention {
    :colombian => (u8(','), ".", "'")
    :english => (u8('.'), ",", "'")
    :french => (u8(','), " ", " ")
    :swiss => (u8('.'), "'", "'")
  }

  (whole, fraction) = text.cut(decimal)
  groups = whole.replace(millions, thousands).split_text(thousands)
  if groups.size > 1 {
    if groups[0] == "0" or groups[1..].any(group => group.size != 3) { return none }
    if not whole[..whole.size - 3].ends_with(thousands) { return none }
  }

  (groups.join("") + (fraction else "").pad_end(4, '0')).parse_digits(10)
}

// Every number with up to three marks, whose runs are of these kinds.
fn sample_numbers() -> List<Text> {
  runs = ["7", "05", "120", "045", "1234", "0"]
  var all = runs.map(run => "{run}"), longest = copy all
  for _ in 0..3 {
    longest = longest.flat_map(start => {
      [".", ",", "'", " "].flat_map(mark => runs[1..4].map(run => "{start}{mark}{run}"))
    })

    all.extend(longest)
  }

  all
}

test "the recognizers match the plain version, for every choice of conventions" {
  choice = each(1..16)
  conventions = Convention.all.filter(convention => (choice >> Int(convention)) & 1 == 1)
  for text in sample_numbers() {
    var found = List<(Style, Int)>()
    for convention in conventions {
      if plain_value(text, convention) is some(n) { found.push_unique((convention.style, n)) }
    }

    match number_of(text, conventions).reading(4, false) {
      :unreadable => expect found.is_empty()
      :one(only) => expect not found.is_empty() and found.all(((_, n)) => only == :exact(n))
      :decisive(only, style) => expect found is [(s, n)] and s == style and only == :exact(n)
      :two(both) => {
        expect found.size == 2 and both.decimal_comma != both.decimal_dot
        for (style, n) in found {
          expect (if style == :decimal_dot { both.decimal_dot } else { both.decimal_comma })
            == :exact(n)
        }
      }
    }
  }
}
