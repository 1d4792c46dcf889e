import ./value { Value }

must only panic explicitly

// How many digits the smallest unit takes after the decimal mark. ISO 4217 has up to 4.
pub type Decimals = u8 where it <= 4

// An ISO 4217 code, such as COP.
pub type Code = Text where it.size == 3 and it.is_ascii()

pub type Currency { letters: [u8; 3], pub readonly decimals: Decimals }

pub Currency is Equal

pub fn Currency.new(code: Code, decimals: Decimals) -> Currency {
  Currency { letters: [code[0], code[1], code[2]], decimals }
}

pub fn Currency.code(self) -> Text { @letters.utf8_lossy() }

// Pesos are pesos, even if a caller counts the home currency with fewer decimals than COP has.
internal fn Currency.has_code_of(self, other: Currency) -> Bool { @letters == other.letters }

pub proof fn is_known_by_its_code(one: Code, other: Code, decimals: Decimals, others: Decimals) {
  claim Currency.new(one, decimals).has_code_of(Currency.new(other, others)) == (one == other)
  claim Currency.new(one, decimals).decimals == decimals
}

internal spec fn is_listed(currency: Currency, currencies: [Currency]) -> Bool {
  any known in currencies { known.has_code_of(currency) }
}

internal spec fn are_distinct(currencies: [Currency]) -> Bool {
  every j in 0..currencies.size {
    every i in 0..j { not currencies[i].has_code_of(currencies[j]) }
  }
}

// Writes a value in whole currency, with a decimal point and no groups, as in -1234.50. One that
// has a fraction of the smallest unit ends in "...".
pub fn Currency.format(self, value: Value) -> Text {
  match value {
    :exact(units) => @format_units(units, units < 0)
    :between(units) => @format_units(if units < 0 { units + 1 } else { units }, units < 0) + "..."
    :too_large => "too large"
  }
}

fn Currency.format_units(self, units: Int, is_negative: Bool) -> Text {
  sign = if is_negative { "-" } else { "" }
  digits = "{units}".trim_prefix("-").pad_start(Int(@decimals) + 1, '0')
  if @decimals == 0 { return "{sign}{digits}" }
  "{sign}{digits.first_bytes(digits.size - @decimals)}.{digits.last_bytes(@decimals)}"
}
