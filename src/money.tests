test "amounts are read as owners write them" {
  expect parse(each("1500", "1500.0", "1500.00", "$1500", "$1,500.00")) == 1500
  expect parse("0.07") == 0.07
  expect parse("1,234,567.8") == 1_234_567.80
}

test "an amount that could be misread is refused" {
  expect parse(each("1.500", "15,00", "1.500,00", "1234,567", ",500", "1e3", "5.", ".5")) is none
  expect parse(each("", "$", "-5", "+5", "5 000", "all", "92233720368547758.08")) is none
}

expect show(1_234_567.5) == "$1,234,567.50"

test "what's shown reads back" (amount: Money) { expect parse(show(amount)) == amount }
