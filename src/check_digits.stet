// The checks that card numbers and IBANs have to pass.

pub type Check = luhn | iban

pub fn Check.passes(self, value: Str) -> Bool {
  match self {
    :luhn => passes_luhn(value)
    :iban => passes_iban(value)
  }
}

fn passes_luhn(value: Str) -> Bool {
  var count = 0, remainder = 0
  for byte in reverse value.bytes {
    if not byte.is_digit() { continue }
    weighted = Int(byte - '0') * (1 + count % 2)
    remainder = (remainder + weighted / 10 + weighted % 10) % 10
    count += 1
  }

  count >= 2 and remainder == 0
}

fn passes_iban(value: Str) -> Bool {
  compact = value.bytes.filter(byte => byte != ' ')
  if compact is not ['A'..='Z', 'A'..='Z', '0'..='9', '0'..='9', ..] { return false }
  (head, account) = (compact[..4], compact[4..])
  digits = Int(head[2] - '0') * 10 + Int(head[3] - '0')
  2 <= digits <= 98
    and 11 <= account.size <= 30
    and mod_97(0, account) is some(carried)
    and mod_97(carried, head) == 1
}

// Gives the right check digits to a value that has the shape of a valid IBAN.
pub fn mend_iban(value: Str) -> Text? {
  compact = value.bytes.filter(byte => byte != ' ')
  [first, second, _, _, ..] = compact else return none
  digits = 98 - try mod_97(try mod_97(0, compact[4..]), [first, second, '0', '0'])

  var mended = copy value.bytes
  tens_at = value.skip(country_size(value), " ")
  mended[tens_at] = '0' + u8(digits / 10)
  mended[value.skip(tens_at + 1, " ")] = '0' + u8(digits % 10)
  mended.into_text()
}

type Remainder = Int where 0 <= it < 97

// Carries on dividing a number in which A to Z stand for 10 to 35. Returns none at anything else.
fn mod_97(carried: Remainder, text: [u8]) -> Remainder? {
  var remainder = carried
  for byte in text {
    remainder = match byte {
      '0'..='9' => (remainder * 10 + Int(byte - '0')) % 97
      'A'..='Z' => (remainder * 100 + Int(byte - 'A') + 10) % 97
      else => return none
    }
  }

  remainder
}

// How many bytes stay at a value's start, whether or not it's valid. They're all ASCII.
pub fn Check.kept_size(self, value: Str) -> Size {
  match self {
    :luhn => 0
    :iban => country_size(value)
  }
}

// A country is two capitals that a digit follows, spaces aside.
fn country_size(value: [u8]) -> Size {
  first = value.skip(0, " ")
  if value.get(first) is not some('A'..='Z') { return 0 }
  second = value.skip(first + 1, " ")
  if value.get(second) is not some('A'..='Z') { return 0 }
  if value.get(value.skip(second + 1, " ")) is some('0'..='9') { second + 1 } else { 0 }
}
