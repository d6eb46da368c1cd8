expect parse("12") == 12.00
expect parse("+12.5") == 12.50
expect parse("-0.01") == -0.01
expect parse("-92233720368547758.07") == Money.units(-Int.max_value())

test "an unclear or oversized amount is refused" {
  expect parse(each("", "-", ".", "1e3", "1.500", "0.001", "1,500", "$5", "(5.00)", "1 0")) is none
  expect parse(each("92233720368547758.08", "-92233720368547758.08")) is none
}

test "an amount reads back as it prints" (cents: i32) {
  amount = Money.units(cents)
  expect parse("{amount}") == amount
}

test "a total is written as any other amount is" (amount: Money) {
  expect format_cents(amount.units) == "{amount}"
}
