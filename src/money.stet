// Amounts of money, exact to the cent.

pub type Dollars = Decimal(2)
pub type Money = Dollars where it >= 0

// Reads an amount as an owner writes it, such as 1500, 1500.5 or $1,500.50. Anything that could be
// misread, such as 1.500 or 15,00, is none.
pub fn parse(text: Str) -> Money? {
  (whole, fraction) = text.trim_prefix("$").cut('.')
  if not is_whole_dollars(whole) { return none }
  cents = fraction else "00"
  if cents.size > 2 or not is_digits(cents) { return none }
  Money.of(try Dollars.read("{whole.replace(",", "")}.{cents}"))
}

fn is_digits(text: Str) -> Bool {
  not text.is_empty() and text.bytes.all(byte => byte.is_digit())
}

fn is_whole_dollars(text: Str) -> Bool {
  (first, some(rest)) = text.cut(',') else return is_digits(text)
  is_digits(first)
    and first.size <= 3
    and rest.split(',').all(group => group.size == 3 and is_digits(group))
}

pub fn show(amount: Dollars) -> Text { "${amount.text().with_commas()}" }
