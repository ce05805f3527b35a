import unicode

// A share of one person's month, in percent. It's exact, so shares can be compared with ==.
pub type Share = Decimal(2)

// Only the third decimal decides which way a share is rounded.
type Unrounded = Decimal(3)

// Reads "25", "12.5%" or "12,5", and a reversal written as "-25", "−25" or "(25)".
pub fn read_share(text: Str) -> Share? {
  if text.strip_prefix("(")?.strip_suffix(")") is some(inside) {
    return read_number("-{unicode.trim(inside)}")
  }

  read_number(text)
}

fn read_number(text: Str) -> Share? {
  digits = unicode.trim(text.strip_suffix("%") else text)

  // In "1,000" the comma may separate thousands, so it isn't taken for a decimal mark.
  if digits.cut(',').1 is some(decimals) and decimals.size > 2 { return none }
  number = try to_thousandths(digits.replace(",", ".").replace("−", "-"))
  Share.from_decimal(try Unrounded.read(number), :half_up)
}

// Makes zeros of the digits past the third decimal, wherever an exponent puts that.
fn to_thousandths(number: Str) -> Text? {
  end = number.bytes.find_where(byte => byte is 'e' | 'E') else number.size
  exponent = if end == number.size { 0 } else { try number[end + 1..].to_int() }
  point = number[..end].find('.') else end

  var bytes = Text(number).into_bytes()
  for i in 0..end {
    place = if i < point { i + 1 - point } else { i - point }
    if bytes[i].is_digit() and place - Unrounded.places > exponent { bytes[i] = '0' }
  }

  Text(try bytes.utf8())
}

// Writes a share without needless zeros, and with a true minus sign.
pub fn figure(share: Share) -> Text {
  digits = "{share.abs()}"
  short = digits.strip_suffix(".00") else digits.strip_suffix("0") else digits
  if share < 0 { "−{short}" } else { short }
}

pub fn signed_figure(share: Share) -> Text {
  if share > 0 { "+{figure(share)}" } else { figure(share) }
}

pub fn percent(share: Share) -> Text { "{figure(share)}%" }

// The size of a difference between two shares, as in "1.5 points".
pub fn points(difference: Share) -> Text {
  if difference.abs() == 1 { "1 point" } else { "{figure(difference.abs())} points" }
}
