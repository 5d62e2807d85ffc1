// The client's own checks, and a plain model of what a group may declare from month to month. They
// are written from README.md, and call none of the program's code.
import server/scenarios { write_file }
import ./delivered
import ./oracle { Oracle, Run }

pub fn is_luhn(value: Str) -> Bool {
  var sum = 0
  digits = value.chars.filter_map(character => character.to_digit(10)).reversed()
  for at, digit in digits {
    sum += if at % 2 == 0 { Int(digit) } else { [0, 2, 4, 6, 8, 1, 3, 5, 7, 9][digit] }
  }

  digits.size >= 2 and sum % 10 == 0
}

pub fn is_iban(value: Str) -> Bool {
  text = value.replace(" ", "")
  if text.size is not 15..=34 or country_of(text) == "" { return false }
  if text.bytes[2..4].to_int() is not some(2..=98) { return false }

  var remainder = 0
  for byte in text.bytes[4..] + text.bytes[..4] {
    number = "0123456789ABCDEFGHIJKLMNOPQRSTUVWXYZ".bytes.find(byte) else return false
    for digit in "{number}".bytes { remainder = (remainder * 10 + Int(digit - '0')) % 97 }
  }

  remainder == 1
}

fn country_of(value: Str) -> Str {
  if value.bytes is ['A'..='Z', 'A'..='Z', '0'..='9', ..] { value.first_bytes(2) } else { "" }
}

const values: [Str] = [
  "",
  "-",
  "NULL",
  "0",
  "7",
  "C-",
  "C-1001",
  "C-1008",
  "1008",
  "1009",
  "0018",
  " 08",
  "-1008",
  "A8",
  "DE89",
  "DE89 3704 0044 0532 0130 00",
  "GB83WEST12345698765432",
]

// Those with a * are patterns, and the others are placeholders.
const declarations: [Str] = ["NULL", "0", "3", "-", "C-*", "C*", "1*", "*8", "1*8", "*89", "DE8*"]

type Value = Int where 0 <= it < 17
type Values = List<Value> where it.size <= 8
type Declaration = Int where 0 <= it < 11
type Additions = List<Declaration> where it.size <= 4
type Treatment = identifier | luhn | iban

// How a plan differs from the last one that was accepted, and the export's values.
pub data Month { added: Additions, dropped: Declaration?, treatment: Treatment?, values: Values }
pub type Months = List<Month> where it.size <= 4

// A plan for one group, and all that earlier sets have shown.
pub data Model {
  declared: List<Text> = [],
  treatment: Treatment = :identifier,
  pairs: List<(Text, Text)> = [],
}

fn Model.changed_by(self, month: Month) -> Model {
  var next = Model { ..self, treatment: month.treatment else @treatment }
  for at in month.added { next.declared.insert(0, declarations[at]) }
  if month.dropped is some(at) { next.declared.retain(item => item != declarations[at]) }
  next
}

fn Model.write(self, month: Month, folder: Str) {
  format = @declared.filter(item => item.has('*')).join("|")
  placeholders = @declared.filter(item => not item.has('*')).join("|")
  write_file(
    "plan.csv",
    "file,column,treatment,group,format,placeholders\ncodes.csv,code,{@treatment},voucher,,\n"
      + "absent.csv,code,{@treatment},voucher,{format},{placeholders}\n",
  )
  write_file("{folder}/codes.csv", "code\n" + month.values.map(at => "{values[at]}\n").join(""))
}

fn Model.pattern_of(self, value: Str) -> Text? {
  // Each character that the treatment keeps becomes a space.
  var replaced: Text = value
  if @treatment is :iban and country_of(value) != "" {
    replaced = "  " + value.last_bytes(value.size - 2)
  }

  number = value.trim_start()
  if number.bytes is ['0', '0'..='9', ..] {
    replaced = number.last_bytes(number.size - 1).pad_start(value.size)
  }

  matching = @declared.filter(item => {
    (start, some(end)) = item.cut('*') else return false
    covered = replaced.bytes.slice(start.size, value.size - end.size) else return false
    value.starts_with(start)
      and value.ends_with(end)
      and covered.any(byte => byte.is_digit() or byte.is_letter())
  })

  matching.max_by(item => (item.size, item.find_or_end('*')))
}

// What the client's system sees in a cell.
fn Model.verdict(self, cell: Str) -> (Bool, Text?, Bool, Text) {
  (is_valid, country) = match @treatment {
    :identifier => (true, "")
    :luhn => (is_luhn(cell), "")
    :iban => (is_iban(cell), country_of(cell))
  }

  (@declared.has(cell), @pattern_of(cell), is_valid, country)
}

// Returns words of the message, if this plan has to be refused after the earlier one.
fn Model.refusal_after(self, earlier: Model) -> Text? {
  if earlier.declared.any(item => not @declared.has(item)) { return "drops" }
  if earlier.treatment is not :identifier and earlier.treatment != @treatment { return "drops" }
  for (real, fake) in @pairs {
    is_new_placeholder = @declared.has(real) and not earlier.declared.has(real)
    if is_new_placeholder or @verdict(real) != @verdict(fake) { return "new vault" }
  }

  none
}

pub Model is Oracle {
  fn prepare(edit self, month: Month, set: Str) -> Run {
    next = @changed_by(month)
    next.write(month, set)
    if next.refusal_after(self) is some(words) {
      return Run { outcome: :refused(["the group voucher", words]) }
    }

    self = next
    Run { outcome: :delivered }
  }

  fn check_delivered(edit self, month: Month, set: Str) {
    lines = delivered.text("{set}/codes.csv").lines()  // A blank line is a row here.
    expect lines.size == month.values.size + 1
    for row, at in month.values {
      (real, fake) = (values[at], lines[row + 1])
      expect fake.size == real.size and @verdict(fake) == @verdict(real)
      expect (fake == real) == (real is "" | "-" or @declared.has(real))
      for (other_real, other_fake) in @pairs { expect (real == other_real) == (fake == other_fake) }
      @pairs.push((real, fake))
    }
  }
}
