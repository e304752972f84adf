// Exact amounts of money.

pub type Pounds = Decimal(2)

// Any one figure that a caller enters.
pub type Amount = Pounds where 0 <= it <= 1_000_000_000

// Reads 1250, 1250.00, 1,250 or 1,250.00. Other spellings, such as 12,50, may be mistakes.
pub fn read_amount(word: Str) -> Amount? {
  amount = try Amount.of(try Pounds.read(word.replace(",", "")))
  with_pence: Text = if word.contains(".") { word } else { "{word}.00" }
  if with_pence == amount.text() or with_pence == pounds(amount) { amount } else { none }
}

pub fn pounds(amount: Pounds) -> Text { amount.text().with_commas() }

expect read_amount(each("1250", "1250.00", "1,250", "1,250.00")) == 1250
expect read_amount("0.01") == 0.01
expect read_amount(each("", "-1", "+1", "1e3", "12,50", "1.5", "1.005", "1000000000.01")) is none
