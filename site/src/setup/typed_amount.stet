// An amount in a form's field, which is read and written as a cook would.
import unicode
import ../rules/cookbook { Amount, Hundredths }
import ../wording

pub data TypedAmount { amount: Amount }

pub TypedAmount is Shown {
  fn text(self) -> Text { wording.number(@amount.units) }
}

pub TypedAmount is FromText {
  fn read(text: Str) -> TypedAmount? {
    number = match respell(text).words().list() {
      [only] => if only.has('/') { try fraction(only) } else { try decimal(only) }
      [whole, part] => try mixed_number(whole, part)
      else => return none
    }

    TypedAmount { amount: try Amount.of(number) }
  }
}

// Turns "1½" into "1 1/2", and any script's digits into these.
fn respell(text: Str) -> Text {
  var plain = ""
  for letter in text.chars {
    plain += if unicode.digit_value(letter) is some(digit) {
      "{digit}"
    } else if letter is '¼'..='¾' | '⅐'..='⅞' {
      " {unicode.nfkc("{letter}")} "
    } else {
      "{letter}"
    }
  }

  plain.replace("\u{2044}", "/")
}

fn fraction(text: Str) -> Hundredths? {
  (above, some(below)) = text.cut('/') else return none
  Hundredths.from_ratio(try above.parse_digits(10), try below.parse_digits(10), :half_up)
}

fn mixed_number(whole: Str, part: Str) -> Hundredths? {
  number = try decimal(whole)
  if number.units % 100 == 0 { number.checked_add(try fraction(part)) } else { none }
}

// There are at most two decimals, so a comma marks thousands if three digits follow it, and is
// otherwise a decimal mark.
fn decimal(text: Str) -> Hundredths? {
  if not text.bytes.all(byte => byte is '0'..='9' | ',' | '.') { return none }
  mark = text.bytes.find_last_where(byte => not byte.is_digit()) else return Hundredths.read(text)
  (whole, part) = if text.size - mark <= 3 { (text[..mark], text[mark + 1..]) } else { (text, "") }
  digits = whole.replace(",", "")
  if whole.has(',') and digits.to_int()?.with_commas() != whole { return none }
  Hundredths.read("{digits}.{part}")
}
