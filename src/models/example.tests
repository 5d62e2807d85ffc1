// The files in example/, and a judge of what's delivered from them. The judge is written from the
// spec's words, and calls none of the program's code.
import csv
import time
import ./client
import ./delivered

pub const files: [(Str, [u8])] = embed "../../example/"

// What each column of a file is. Any other word is a group.
fn roles_in(file: Str) -> List<Text> {
  if file.contains("customers") {
    return ["customer", "person", "email", "card", "account", "date", "blank"]
  }

  if file.contains("orders") { return ["order", "customer", "date", "keep"] }
  ["order", "person", "date"]
}

table customer_of(first_cell: Str) -> Str {
  "C-1001" or "50017" or "50019" => "Margaret"
  "50020"                        => "a guest"
  else                           => "Zoë"
}

fn outline(value: Str) -> List<Char> {
  value.char_list().map(character => match character {
    '0'..='9' => '9'
    'a'..='z' => 'a'
    'A'..='Z' => 'A'
    'à'..='ÿ' => 'à'
    else => character
  })
}

pub fn day_of(cell: Str) -> Int {
  iso = cell.first_bytes(10).split('/').list().reversed().join("-")
  (time.Date.parse(iso) else panic("a date stays a date")).day_number()
}

// All that has been seen so far, in any file of any set.
type Judge { pairs: List<(Text, Text, Text)> = [], dates: List<(Text, Int, Int)> = [] }

fn Judge.check_cell(edit self, role: Str, customer: Str, real: Str, fake: Str) {
  if role == "blank" {
    expect fake == ""
  } else if role == "keep" or real is "" | "NULL" | "9999-12-31" {
    expect fake == real
  } else {
    expect fake != real and outline(fake) == outline(real)
    if role == "date" { @check_date(customer, real, fake) } else { @check_pair(role, real, fake) }
  }
}

fn passes_same_checks(group: Str, real: Str, fake: Str) -> Bool {
  match group {
    "customer" => fake.starts_with("C-")
    "email" => fake.ends_with(real.last_bytes(4))
    "card" => client.is_luhn(fake) == client.is_luhn(real)
      and ["4", "51"].all(start => fake.starts_with(start) == real.starts_with(start))
    "account" => fake.starts_with("DE") and client.is_iban(fake)
    else => true
  }
}

fn Judge.check_pair(edit self, group: Str, real: Str, fake: Str) {
  expect passes_same_checks(group, real, fake)
  for (other_group, other_real, other_fake) in @pairs {
    if other_group == group { expect (real == other_real) == (fake == other_fake) }
  }

  @pairs.push((group, real, fake))
}

fn Judge.check_date(edit self, customer: Str, real: Str, fake: Str) {
  expect fake.bytes[10..] == real.bytes[10..]
  for (other_customer, real_day, fake_day) in @dates {
    if other_customer == customer { expect day_of(real) - real_day == day_of(fake) - fake_day }
  }

  @dates.push((customer, day_of(real), day_of(fake)))
}

// Each set is a month of the example, and the name that it was delivered under.
pub fn expect_faithful(sets: [(Str, Str)]) {
  var judge = Judge {}
  for (month, set) in sets {
    for (path, contents) in files {
      name = path.strip_prefix("{month}/") else continue
      real = csv.rows(contents.utf8_lossy(), ',')
      fake = delivered.rows("{set}/{name}")
      expect fake.map(row => row.size) == real.map(row => row.size) and fake[0] == real[0]
      for line in 1..real.size {
        for at, role in roles_in(name) {
          judge.check_cell(role, customer_of(real[line][0]), real[line][at], fake[line][at])
        }
      }
    }
  }

  expect not judge.pairs.is_empty()
}
