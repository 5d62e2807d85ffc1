import ./check_digits { Check }
import ./patterns { Pattern }
import ./shapes { Shape }

test "a value keeps its stand-in, and shares it with no other" (values: List<(Text, Style)>) {
  var book = Codebook.new(), first_given = Map<Text, Text?>()
  for (value, style) in values + values {
    book.learn_value("people", value, style) catch Refusal(_) {
      expect first_given.get(value) is some(some(earlier))
        and Shape.of(earlier, style) != Shape.of(value, style)
    }

    given = book.stand_in("people", value)
    expect first_given.get_or_insert(value, given) == given
    book = bytes.try_decode<Codebook>(bytes.encode(book)) else panic("a table reads back")
  }

  expect Set.of(first_given.values().filter_map(given => given)).size == first_given.size
}

test "groups have nothing to do with each other" {
  var book = Codebook.new()
  book.learn_value("customer", "1234567890", :identifier)
  expect book.stand_in("order", "1234567890") is none
  book.learn_value("order", "1234567890", :identifier)
  expect book.stand_in("order", "1234567890") != book.stand_in("customer", "1234567890")
}

test "customers get shifts of their own, and keep them" {
  var book = Codebook.new(), seen = Set<Shift>()
  for id in 0..100 {
    book.learn_shift("customer", "{id}")
    shift = book.shift("customer", "{id}") else panic("the customer was learned")
    book.learn_shift("customer", "{id}")
    expect book.shift("customer", "{id}") == shift
    seen.add(shift)
  }

  expect seen.size > 70
}

test "nobody's shift is drawn in the unit of the run that first needs it" {
  (earlier, unit) = (each(ShiftUnit.all), each(ShiftUnit.all))
  var days_over = Set<Int>()
  for _ in 0..200 {
    var book = Codebook.new()
    book.begin_run(earlier)
    book.begin_run(unit)
    book.learn_shift("customer", "")
    days_over.add((book.shift("customer", "") else panic("it was learned")).floor_mod(7))
  }

  expect days_over == Set.of(if unit is :week { [0][..] } else { [0, 1, 2, 3, 4, 5, 6][..] })
}

test "an order has its customer's shift" {
  var book = Codebook.new()
  book.declare_owner("order", "customer")
  book.learn_shift("order", "o1")
  expect book.shift("order", "o1") is none

  book.learn_owner("order", "o1", "ann", :refuse)
  book.learn_shift("customer", "ann")
  expect book.shift("order", "o1") is some(shift) and book.shift("customer", "ann") == shift
}

test "a group that has shifted dates can't be given an owner" {
  var book = Codebook.new()
  book.learn_shift("order", "o1")
  expect book.declare_owner("order", "customer") fails Refusal { .. }
}

test "a table can't be read if a value in it stands for itself, or shares its stand-in" {
  var book = Codebook.new()
  edit pairs = book.groups.get_or_insert_by("people", Substitutions.new)
  pairs.add("Margaret", "Ubuzupel")
  pairs.add("Jonathan", "Kivaroda")
  saved = bytes.encode(book)

  expect bytes.try_decode<Codebook>(saved.replace("Ubuzupel", "Tomilesa")) is not none
  expect bytes.try_decode<Codebook>(saved.replace("Ubuzupel", each("Margaret", "Kivaroda"))) is none
}

test "a value is refused, and not left as it is, when its stand-ins are all taken" {
  var book = Codebook.new()
  edit pairs = book.groups.get_or_insert_by("codes", Substitutions.new)
  for letter in ["b", "c", "d", "e", "f"] { pairs.add("not {letter}", letter) }

  expect book.learn_value("codes", "a", :hex) fails Refusal {
    message: "the group codes has no stand-in of this shape left",
  }

  expect book.stand_in("codes", "a") is none
}

test "an order that passes to another customer takes their shift, and neither customer's changes" {
  var book = Codebook.new()
  book.declare_owner("order", "customer")
  book.customer_groups["customer"] = Map.of_pairs([("ann", 5), ("bob", -9)])
  book.learn_owner("order", "o1", "ann", :refuse)
  book.learn_owner("order", "o2", "ann", :refuse)

  book.begin_run(:day)
  book.learn_owner("order", "o1", "bob", :accept)
  expect book.shift("order", "o1") == -9 and book.shift("customer", "bob") == -9
  expect book.shift("order", "o2") == 5 and book.shift("customer", "ann") == 5
}

test "a hex column doesn't get a stand-in that was made for an identifier" {
  var book = Codebook.new()
  uuid = "facadeab-12ab-4cde-abcd-deadbeefcafe"
  book.learn_value("order", uuid, :identifier)
  expect book.learn_value("order", uuid, :hex) fails Refusal {
    message: "the group order has given this value a stand-in that isn't hex. Give its columns one treatment",
  }
}

type Code = Text where it.size <= 64

test "a stand-in has the shape that each column asks for, or is refused there" (text: Code) {
  (first, later) = (each(Style.all), each(Style.all))
  value = "{text}a"
  var book = Codebook.new()
  book.learn_value("codes", value, first)
  given = book.stand_in("codes", value) else panic("it was learned")

  if Shape.of(given, later) == Shape.of(value, later) {
    expect book.learn_value("codes", value, later) succeeds
  } else {
    expect book.learn_value("codes", value, later) fails Refusal { .. }
  }

  expect book.stand_in("codes", value) == given
}

// A table at the start of a run, whose group ids already has these values and stand-ins.
fn table_with(saved: [(Str, Str)]) -> Codebook {
  var book = Codebook.new()
  edit pairs = book.groups.get_or_insert_by("ids", Substitutions.new)
  for (value, stand_in) in saved { pairs.add(value, stand_in) }
  book.begin_run(:day)
  book.reserve_older_numbers()
  book
}

test "a saved stand-in stays, even if it gained or lost a zero after its sign" {
  (value, saved) = each(("-12", "-04"), ("+07", "+31"), ("-3", "-0"), ("-12a", "-04f"))
  var book = table_with([(value, saved)])
  book.learn_value("ids", value, each(Style.all))
  expect book.stand_in("ids", value) == saved
}

test "a new stand-in isn't the same number as one that an older version padded" {
  saved = "-" + "0".repeat(each(1, 2, 20)) + each("", "0", "1", "4", "9")
  value = "-" + "3".repeat(saved.size - 1)
  var book = table_with([(value, saved)]), refusals = 0
  for id in -9..=9 {
    if "{id}" == value { continue }
    book.learn_value("ids", "{id}", :identifier) catch Refusal(_) { refusals += 1 }
    expect book.stand_in("ids", "{id}")?.to_int() != saved.to_int()
  }

  expect refusals == 1  // One shape is a stand-in short.
}

test "a placeholder is copied, and is no other value's stand-in" {
  var book = Codebook.new()
  book.declare("ids", Declarations { placeholders: ["0", "7"] })
  digits = List.filled_by(10, digit => "{digit}")
  for digit in digits {
    book.learn_value("ids", digit, :identifier)
    expect (book.stand_in("ids", digit) == digit) == (digit is "0" | "7")
  }

  expect digits.filter_map(digit => book.stand_in("ids", digit)).sorted() == digits
}

test "a placeholder can be added unless it's a saved value or stand-in" {
  var book = table_with([("NULL", "LXPR"), ("-", "-"), ("-12", "-04")])
  expect book.declare("ids", Declarations {
    placeholders: [each("NULL", "LXPR", "-")],
  }) fails Refusal { .. }

  // -4 is only reserved.
  book.declare("ids", Declarations { placeholders: ["null", "-4"] })
  expect book.stand_in("ids", "NULL") == "LXPR" and book.stand_in("ids", "null") == "null"
}

test "placeholders can be reordered, but not dropped" {
  var book = Codebook.new()
  book.declare("ids", Declarations { placeholders: ["NULL", "0"] })
  book.declare("ids", Declarations { placeholders: ["0", "NULL"] })
  expect book.declare("ids", Declarations {
    placeholders: each([], ["0"], ["0", "n/a"]),
  }) fails Refusal { .. }
}

test "a pattern can be added only if the saved stand-ins obey it, and then can't be dropped" {
  var book = table_with([("C-17", "C-42"), ("A-1", "B-2")])
  broken = Pattern { start: each("A-", "B-", "C-1", "C-4"), end: "" }
  obeyed: List<Pattern> = [Pattern { start: "C-", end: "" }, Pattern { start: "VIP-", end: "" }]
  expect book.declare("ids", Declarations { patterns: obeyed + [broken] }) fails Refusal { .. }

  book.declare("ids", Declarations { patterns: obeyed })
  expect book.stand_in("ids", "C-17") == "C-42"
  expect book.declare("ids", Declarations { patterns: obeyed[..1] }) fails Refusal { .. }
}

test "check digits can't be added if a saved stand-in has another validity or country" {
  (value, saved, check) = each(
    ("18", "27", Check.luhn),
    ("19", "26", Check.luhn),
    ("NO9386011117947", "NO9386011117948", Check.iban),
    ("DE12", "FR34", Check.iban),
  )
  var book = table_with([(value, saved)])
  expect book.declare("ids", Declarations { check }) fails Refusal { .. }
}

test "check digits that the saved stand-ins obey can be added, and then not dropped or changed" {
  (check, other) = each((Check.luhn, Check.iban), (Check.iban, Check.luhn))
  var book = table_with([("18", "26"), ("DE12", "DE35"), ("", "")])
  book.declare("ids", Declarations { check })
  expect book.declare("ids", Declarations { check: other }) fails Refusal { .. }
  expect book.declare("ids", Declarations {}) fails Refusal { .. }
}

test "a table can't be read if a stand-in in it breaks its group's declarations" {
  var book = table_with([("79927398713", "12345678903")])
  book.declare("ids", Declarations { check: :luhn })
  saved = bytes.encode(book)
  expect bytes.try_decode<Codebook>(saved) == book
  expect bytes.try_decode<Codebook>(saved.replace("12345678903", "12345678904")) is none
}
