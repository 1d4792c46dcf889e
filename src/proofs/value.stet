part of value

pub proof fn reads_in_parts(start: Digits, first: [u8], second: [u8]) {
  claim start.after(first).after(second) == start.after(first + second)

  if second.size > 0 { reads_in_parts(start, first, second[..second.size - 1]) }
}

// The dropped digits come to less than one in the last place that's kept.
proof fn drops_little(digits: [u8]) {
  require digits.size <= 1 << 56, every byte in digits { byte.is_digit() }

  spec held = Digits.new().after(digits)
  spec rest = appended(0, digits) - held.leading * ten_to(held.dropped)
  claim 0 <= rest < ten_to(held.dropped) and held.dropped_nonzero == (rest > 0)

  if digits.size > 0 { drops_little(digits[..digits.size - 1]) }
}

proof fn dropping_is_harmless(
  value: Value,
  leading: Int,
  dropped: Int,
  rest: Int,
  exponent: Int,
  is_negative: Bool,
) {
  require leading >= 0, dropped >= 0, 0 <= rest < ten_to(dropped), dropped == 0 or leading >= full
  require is_exactly(value, leading, rest > 0, exponent + dropped, is_negative)
  claim is_exactly(value, leading * ten_to(dropped) + rest, false, exponent, is_negative)

  whole = leading * ten_to(dropped) + rest
  shift = exponent + dropped
  if dropped == 0 { return }
  if shift > 0 {
    // The 19 digits that were kept are too large by themselves.
    prove leading * ten_to(shift) >= 10 * full
    if exponent < 0 { powers_multiply(shift, -exponent) }
  } else {
    powers_multiply(-shift, dropped)
    part = leading % ten_to(-shift)
    divides(whole, ten_to(-exponent), leading / ten_to(-shift), part * ten_to(dropped) + rest)
  }
}

proof fn powers_multiply(a: Int, b: Int) {
  require a >= 0, b >= 0
  claim ten_to(a + b) == ten_to(a) * ten_to(b)

  if a > 0 { powers_multiply(a - 1, b) }
}

proof fn divides(whole: Int, divisor: Int, quotient: Int, rest: Int) {
  require divisor > 0, quotient >= 0, rest >= 0, whole == quotient * divisor + rest
  claim whole / divisor >= quotient
  claim if rest < divisor { whole / divisor == quotient and whole % divisor == rest }
}
