// Exact amounts of money, in a currency that has a hundred cents to the unit.

pub type Money = Decimal(2)

// Reads an amount such as "12", "12.5" or "-12.50". Exponents and a third decimal place are
// refused, since "1.500" may mean fifteen hundred.
pub fn parse(text: Str) -> Money? {
  claim if result is some(amount) { Money.read(text) == amount }

  if text.bytes.any(byte => byte.is_letter()) { return none }
  if text.cut('.') is (_, some(fraction)) and fraction.size > 2 { return none }
  amount = try Money.read(text)

  // Posting changes an amount's sign, and the lowest one has no opposite.
  if amount.units == Int.min_value() { none } else { amount }
}

// Writes a total as a Money is written, even if it's too large to be one.
pub fn format_cents(cents: i128) -> Text {
  sign = if cents < 0 { "-" } else { "" }
  "{sign}{(cents / 100).abs()}.{Int(cents % 100).abs().zero_pad(2)}"
}
