fn value_of(text: Str, exponent: Exponent, is_negative: Bool) -> Value {
  var digits = Digits.new()
  _ = digits.read(text)
  digits.value(exponent, is_negative)
}

test value_of {
  "1234", 2, false                           => :exact(123_400)
  "1234", 2, true                            => :exact(-123_400)
  "1500", -1, false                          => :exact(150)
  "1234", -1, false                          => :between(123)
  "1234", -1, true                           => :between(-124)
  "1", -40, true                             => :between(-1)
  "000", 40, true                            => :exact(0)
  "0000000000000000000000000007", 0, false   => :exact(7)
  "7000000000000000000000000000", -27, false => :exact(7)
  "7000000000000000000000000001", -27, false => :between(7)
}

test "the largest value is exact, and anything more is flagged" {
  expect value_of("9223372036854775807", 0, false) == :exact(Int.max_value())
  expect value_of("9223372036854775807", 0, true) == :exact(-Int.max_value())
  expect value_of("92233720368547758069", -1, false) == :between(Int.max_value() - 1)
  is_negative = each(false, true)
  expect value_of("92233720368547758071", -1, is_negative) == :too_large
  expect value_of("9223372036854775808", 0, is_negative) == :too_large

  // These would wrap around to 5 and to 0 in 64 bits.
  expect value_of("18446744073709551621", 0, is_negative) == :too_large
  expect value_of("1", 64, is_negative) == :too_large
}

// The plain version moves a decimal point through the text.
fn plain_value(text: Str, exponent: Int, is_negative: Bool) -> Value {
  padded = "0".repeat(max(-exponent, 0) + 1) + text + "0".repeat(max(exponent, 0))
  point = padded.size - max(-exponent, 0)
  units = padded[..point].to_int() else return :too_large
  if padded[point..].bytes.all(byte => byte == '0') {
    return :exact(if is_negative { -units } else { units })
  }

  if units == Int.max_value() { return :too_large }
  :between(if is_negative { -units - 1 } else { units })
}

type SmallExponent = Int where -45 <= it <= 25

test "a value matches the plain version" (high: u64, low: u64, exponent: SmallExponent) {
  text = each("{high}", "{high}{low}", "{high}0000000000000000000{low}")
  is_negative = each(false, true)
  expect value_of(text, exponent, is_negative) == plain_value(text, exponent, is_negative)
}
