// Turns digits into an exact number of a currency's smallest unit.

part proofs/value

must only panic explicitly

// A quantity of the smallest unit, such as centavos.
pub type Value =
  | exact(Int)
  // It has a fraction of a unit, and lies strictly between this number and the next one up.
  | between(Int)
  // It's more than 2^63 - 1 units from zero.
  | too_large

const max_units = 0x7fff_ffff_ffff_ffff

// Once the leading digits reach this there are 19 of them, which is as many as max_units has.
const full: u64 = 1_000_000_000_000_000_000

const powers_of_ten: [u64; 19] = [
  1, 10, 100, 1_000, 10_000, 100_000, 1_000_000, 10_000_000, 100_000_000, 1_000_000_000,
  10_000_000_000, 100_000_000_000, 1_000_000_000_000, 10_000_000_000_000, 100_000_000_000_000,
  1_000_000_000_000_000, 10_000_000_000_000_000, 100_000_000_000_000_000, 1_000_000_000_000_000_000,
]

// A run of digits of any length, in a fixed space. Digits after the first 19 that matter can only
// make a value too large or give it a fraction, so it's enough to count them and to note whether
// any wasn't zero.
pub type Digits { leading: u64 = 0, pub readonly dropped: Size = 0, dropped_nonzero: Bool = false }
  where leading < 10 * full and (leading >= full or (dropped == 0 and not dropped_nonzero))

pub fn Digits.new() -> Digits { Digits {} }

// Adds the digits at the start of the text, and returns how many there were.
pub inline fn Digits.read(edit self, text: [u8]) -> Size {
  require @dropped + text.size <= 1 << 56
  claim @dropped <= old @dropped + result
  claim result <= text.size and every byte in text[..result] { byte.is_digit() }
  claim result == text.size or not text[result].is_digit()

  // Each digit is either kept or counted.
  claim self == (old self).after(text[..result])

  var leading = @leading, at: Size = 0
  while at < text.size and text[at].is_digit() {
    invariant @dropped <= old @dropped + at
    invariant leading < 10 * full and (leading >= full or (@dropped == 0 and not @dropped_nonzero))
    invariant Digits { ..self, leading } == (old self).after(text[..at])

    if leading < full {
      leading = leading * 10 + (text[at] - '0')
    } else {
      self = Digits {
        leading,
        dropped: @dropped + 1,
        dropped_nonzero: @dropped_nonzero or text[at] != '0',
      }
    }

    at += 1
  }

  @leading = leading
  at
}

// What it holds once it has read these digits, one at a time.
pub spec fn Digits.after(self, digits: [u8]) -> Digits {
  claim result.dropped <= @dropped + digits.size

  last = digits.last() else return self
  before = @after(digits[..digits.size - 1])
  if not last.is_digit() { return before }
  if before.leading < full {
    return Digits { leading: before.leading * 10 + (last - '0') }
  }

  Digits {
    leading: before.leading,
    dropped: min(before.dropped + 1, 1 << 56),
    dropped_nonzero: before.dropped_nonzero or last != '0',
  }
}

// The power of ten that turns the digits into units. It's at least minus the number of digits.
pub type Exponent = Int where -(1 << 56) <= it <= 1 << 56

// Returns the digits, read as a whole number, times 10 to the power `exponent`.
pub fn Digits.value(self, exponent: Exponent, is_negative: Bool) -> Value {
  claim is_exactly(result, @leading, @dropped_nonzero, exponent + @dropped, is_negative)

  shift = exponent + @dropped
  if @leading == 0 { return :exact(0) }
  if shift > 18 { return :too_large }
  if shift < -18 { return signed(0, true, is_negative) }

  if shift >= 0 {
    signed(i128(@leading) * i128(powers_of_ten[shift]), @dropped_nonzero, is_negative)
  } else {
    divisor = powers_of_ten[-shift]
    signed(i128(@leading / divisor), @dropped_nonzero or @leading % divisor != 0, is_negative)
  }
}

// However many digits a number has, keeping only 19 of them gives the value that all of them would.
pub proof fn value_is_exact(digits: [u8], exponent: Exponent, is_negative: Bool) {
  require digits.size <= 1 << 56, every byte in digits { byte.is_digit() }

  spec held = Digits.new().after(digits)
  claim is_exactly(
    held.value(exponent, is_negative),
    appended(0, digits),
    false,
    exponent,
    is_negative,
  )

  kept = Digits.new().after(digits)
  drops_little(digits)
  rest = appended(0, digits) - kept.leading * ten_to(kept.dropped)
  dropping_is_harmless(
    kept.value(exponent, is_negative),
    kept.leading,
    kept.dropped,
    rest,
    exponent,
    is_negative,
  )
}

// Whether `value` is right for `leading` times 10 to the power `shift`, in arithmetic with no
// limit. With `has_more`, the number is a little more than `leading`, and less than `leading` + 1.
spec fn is_exactly(
  value: Value,
  leading: Int,
  has_more: Bool,
  shift: Int,
  is_negative: Bool,
) -> Bool {
  scaled = leading * ten_to(shift)
  whole = scaled / ten_to(-shift)
  has_fraction = has_more or scaled % ten_to(-shift) != 0
  is_too_large = whole + Int(has_fraction) > Int.max_value()
  match value {
    :too_large => is_too_large
    :exact(n) => not is_too_large
      and not has_fraction
      and n == if is_negative { -whole } else { whole }
    :between(n) => not is_too_large
      and has_fraction
      and shift <= 0
      and n == if is_negative { -whole - 1 } else { whole }
  }
}

// It's 1 for any n below 1.
spec fn ten_to(n: Int) -> Int {
  claim result >= 1

  if n <= 0 { 1 } else { 10 * ten_to(n - 1) }
}

// The number that results from writing these digits after `start`.
spec fn appended(start: Int, digits: [u8]) -> Int {
  last = digits.last() else return start
  10 * appended(start, digits[..digits.size - 1]) + (Int(last) - 48)
}

fn signed(whole_units: i128, has_fraction: Bool, is_negative: Bool) -> Value {
  require whole_units >= 0

  if whole_units > max_units or (has_fraction and whole_units == max_units) { return :too_large }
  units = Int(whole_units)
  if has_fraction {
    :between(if is_negative { -units - 1 } else { units })
  } else {
    :exact(if is_negative { -units } else { units })
  }
}
