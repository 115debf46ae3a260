// Reading a paycheck, for the estimate. A field that's tied to a number stops its form if it can't
// be read, so this one is tied to text. It takes the same spellings, and a currency sign.
import unicode

pub type Money = Decimal(2)

// The upper limit only keeps the estimate from overflowing.
pub type Pay = Money where 0 <= it.units <= 1 << 50

// `has_decimal_comma` is for someone whose language writes 2450.50 as 2450,50.
pub fn read(typed: Str, has_decimal_comma: Bool) -> Pay? {
  text = without_currency(with_plain_digits(typed))
  number = if has_decimal_comma and not text.has('.') {
    text.replace(",", ".")
  } else {
    try without_commas(text)
  }

  // Many people write 2,450 as 2.450, so that isn't taken for 2.45.
  (decimals, _) = unicode.split_prefix_where(number.cut('.').1 else "", c => c.is_digit())
  if decimals.size > 2 { return none }
  Pay.of(try Money.read(number))
}

fn with_plain_digits(typed: Str) -> Text {
  var plain = ""
  for c in typed.chars {
    match unicode.digit_value(c) {
      some(digit) => plain.add("{digit}")
      none if c is '\u{66b}' | '\u{ff0e}' => plain.push('.')  // the Arabic and full-width points
      none => if not unicode.is_default_ignorable(c) { plain.push_char(c) }
    }
  }

  plain
}

fn without_currency(typed: Str) -> Text {
  text = unicode.trim(typed)
  for sign in ["$", "£", "€"] {
    if (text.strip_prefix(sign) else text.strip_suffix(sign)) is some(rest) {
      return unicode.trim(rest)
    }
  }

  text
}

// Returns none unless the commas group the digits, as in 1,234,567 or India's 12,34,567.
fn without_commas(text: Str) -> Text? {
  if not text.has(',') { return text }
  unsigned = text.strip_prefix("+") else text
  (whole, rest) = unicode.split_prefix_where(unsigned, c => c.is_digit() or c == ',')
  sizes = whole.split(',').list().map(group => group.size)
  is_grouped = not whole.starts_with("0")
    and 1 <= sizes[0] <= 3
    and sizes[1..].all(size => size >= 2)
    and sizes[1..].sorted() == sizes[1..]
    and sizes.last() == 3
  if is_grouped { whole.replace(",", "") + rest } else { none }
}
