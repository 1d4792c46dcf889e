test "a value is written with its currency's decimals" {
  cop = Currency.new("COP", 2)
  expect cop.code() == "COP"
  expect cop.format(:exact(123_450)) == "1234.50"
  expect cop.format(:exact(-5)) == "-0.05"
  expect cop.format(:exact(Int.min_value())) == "-92233720368547758.08"
  expect cop.format(:between(123)) == "1.23..."
  expect cop.format(:between(-1)) == "-0.00..."
  expect cop.format(:too_large) == "too large"
  expect Currency.new("CLP", 0).format(:exact(-1500)) == "-1500"
}
