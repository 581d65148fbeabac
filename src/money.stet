// Amounts in Swiss francs, which are exact to the centime.

pub type Chf = Decimal(2)

// Reads an amount such as 1234.5, -20 or 1'234.50. It refuses what may not mean what it seems to:
// 1,50 and 1.500, and a spreadsheet's rounded 1.23E+11.
pub fn parse(text: Str) -> Chf? {
  plain = text.replace("’", "'")
  (francs, centimes) = plain.trim_prefix("-").cut('.')
  if not is_grouped_number(francs) { return none }
  if centimes is some(digits) and not (is_digits(digits) and digits.size <= 2) { return none }
  Chf.read(plain.replace("'", ""))
}

fn is_digits(text: Str) -> Bool {
  not text.is_empty() and text.bytes.all(byte => byte.is_digit())
}

// Whether the text is digits, with an apostrophe either between all of its thousands or nowhere.
fn is_grouped_number(text: Str) -> Bool {
  (first, some(rest)) = text.cut('\'') else return is_digits(text)
  is_digits(first)
    and first.size <= 3
    and rest.split('\'').all(group => is_digits(group) and group.size == 3)
}

// Writes an amount as the Swiss do, as in 1'234.50.
pub fn for_people(amount: Chf) -> Text { amount.text().with_commas().replace(",", "'") }
