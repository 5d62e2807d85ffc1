fn lowest(value: Str, style: Style = :identifier) -> Text { Shape.of(value, style).nth(0) }

test "letters and digits vary, and case, spaces and punctuation stay" {
  expect lowest("O'Neil-Smith, Jo") == "A'Aaaa-Aaaaa, Aa"
  expect lowest("jo7@example.com") == "aa0@aaaaaaa.aaa"
  expect lowest("Zoë d’Été") == "Aaà a’Àaà"
  expect lowest("Иван 王伟 ٤ 🦄") == "Аааа 一一 ٠ ■"
  expect lowest("f3Ex", :hex) == "a0Ag"
}

test "a number neither gains nor loses a leading zero" {
  expect lowest("742") == "100" and Shape.of("742", :identifier).count() == 900
  expect lowest("042") == "000" and Shape.of("042", :identifier).count() == 100
  expect Shape.of("0", :identifier).count() == 10
}

test "a number neither gains nor loses a zero after its sign" {
  (sign, style) = (each("-", "+"), each(Style.all))
  (digits, first, count) = each(
    ("42", "10", 90),
    ("04", "00", 10),
    ("44 7", "10 0", 900),
    ("7", "1", 9),
    ("0", "1", 9),
    ("7.5", "0.0", 100),
  )
  shape = Shape.of("{sign}{digits}", style)
  expect shape.nth(0) == "{sign}{first}" and shape.count() == count
}

test "the rules on zeros and signs ignore spaces around a value" {
  (before, after) = (each("", " ", "\t ", "\u{a0}"), each("", "  ", "\u{3000}"))
  value = each("0", "7", "42", "04", "-7", "+0", "-04", "42a", "1,234", "-0.125", "7.5", "-")
  shape = Shape.of("{before}{value}{after}", :identifier)
  expect shape.nth(0) == "{before}{lowest(value)}{after}"
  expect shape.count() == Shape.of(value, :identifier).count()
}

test "only groups of three digits make a digit the start of a longer number" {
  (value, first, count) = each(
    ("7,234", "1,000", 9000),
    ("0'234", "0'000", 1000),
    ("-7 234 567", "-1 000 000", 9_000_000),
    ("7.23", "0.00", 1000),
    ("7.2345", "0.0000", 100_000),
    ("7,234.5", "0,000.0", 100_000),
    ("7-234", "0-000", 10_000),
  )
  expect lowest(value) == first and Shape.of(value, :identifier).count() == count
}

test "a value with nothing to replace is alone in its shape" {
  expect Shape.of(each("", "-", " ?"), each(Style.all)).count() == 1
}

test "numbering a shape gives each of its values once" {
  shape = Shape.of("b-7", :identifier)
  expect shape.count() == 260
  expect Set.of(List.filled_by(260, index => shape.nth(index))).size == 260
}

test "every character of an alphabet belongs to that alphabet alone" {
  style = each(Style.identifier, Style.hex)
  var alphabets = Set<Alphabet>()
  for code in 0..=0x10_ffff {
    if Char.of(u32(code)) is some(character) { alphabets.add(alphabet_of(character, style)) }
  }

  for alphabet in alphabets {
    for index in 0..alphabet.size() { expect alphabet_of(alphabet.nth(index), style) == alphabet }
  }
}

test "whatever is made from a shape has that shape" (value: Text, style: Style, index: u32) {
  shape = Shape.of(value, style)
  for made in [shape.random_value(), shape.random_name(), shape.nth(Int(index) % shape.count())] {
    expect Shape.of(made, style) == shape
  }
}

test "the characters that count as replaced are those that a shape varies" (
  rest: Text,
  style: Style,
) {
  value = each("", "0", "07", "-0", "+07", "-17", " 07", "\u{a0}-07", " -0", "0,007") + rest
  kept = numbers.kept_zero(value).char_count()
  shape = Shape.of(value, style)
  for at, character in value.char_list() {
    expect (shape.alphabets[at].size() > 1) == (at >= kept and is_replaced(character))
  }
}
