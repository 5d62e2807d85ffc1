import random
import ./check_digits { Check }
import ./declarations { Declarations }
import ./patterns { Pattern }

fn substitute_all(
  values: [Text],
  style: Style,
  declared: Declarations = Declarations {},
) -> Substitutions {
  var pairs = Substitutions.new()
  expect pairs.declare(declared)
  for value in values {
    stand_in = invent(value, style, pairs) else panic("the shape has room")
    expect stand_in != value and Shape.of(stand_in, style) == Shape.of(value, style)
    pairs.add(value, stand_in)
  }

  pairs
}

test "ids that fill their shapes all get stand-ins, and none gets itself" (seed: u16) {
  var ids = List.filled_by(100, id => "{id}"), rng = random.new(seed)
  rng.shuffle(edit ids)
  expect substitute_all(ids, :identifier).stand_ins.values().sorted() == ids.sorted()
}

test "different whole numbers get different numbers" (style: Style, seed: u16) {
  var ids = List.filled_by(41, at => "{at - 30}"), rng = random.new(seed)
  rng.shuffle(edit ids)
  stand_ins = substitute_all(ids, style).stand_ins.values()
  expect Set.of(stand_ins.filter_map(stand_in => stand_in.to_int())).size == ids.size
}

test "the last value of a shape is never left with itself" {
  for _ in 0..500 { _ = substitute_all(["a", "b", "c", "d", "e", "f"], :hex) }
}

test "names go on when the pronounceable ones have run out" {
  shape = Shape.of("Jo", :name)
  names = List.filled_by(shape.count(), index => shape.nth(index))
  expect Set.of(substitute_all(names, :name).stand_ins.values()).size == 26 * 26
}

test "a name's stand-in can be pronounced" {
  name = invent("Schwartz", :name, Substitutions.new()) else panic("the shape has room")
  expect name.lower_ascii().bytes.count(letter => "aeiou".bytes.has(letter)) == 4
}

test "a value with a letter or a digit never stands for itself" (text: Text, style: Style) {
  _ = substitute_all(["{text}{each("a", "Z", "0", "é", "王")}"], style)
}

test "a value with nothing to replace stands for itself" {
  value = each("", "-", "? ?")
  expect invent(value, each(Style.all), Substitutions.new()) == value
}

test "there's no stand-in once values of another style have taken them all" {
  var pairs = Substitutions.new()
  for letter in ["b", "c", "d", "e", "f"] { pairs.add("not {letter}", letter) }
  expect invent("a", :hex, pairs) is none
}

fn with_format(format: Str) -> Declarations {
  Declarations { patterns: format.split('|').filter_map(Pattern.parse) }
}

test "a pattern's characters stay, even those that no alphabet has" {
  (start, end) = each(("C-", ""), ("", ".co.uk"), ("Ø№ ", "ß🦄"))
  value = "{start}ann7{end}"
  given = substitute_all([value], each(Style.all), with_format("{start}*{end}")).stand_ins[value]
  expect given.starts_with(start) and given.ends_with(end)
}

test "ids that fill their shape stay under their own patterns, or under none" (seed: u16) {
  var ids = List.filled_by(90, at => "{10 + at}"), rng = random.new(seed)
  rng.shuffle(edit ids)
  for id, given in substitute_all(ids, :identifier, with_format("*7|1*")).stand_ins {
    expect given.starts_with("1") == id.starts_with("1")
    expect id.starts_with("1") or given.ends_with("7") == id.ends_with("7")
  }
}

test "a long value is replaced to its end, though most draws fall under a pattern" {
  ids = List.filled_by(20, at => "{10 + at}{"9".repeat(38)}")
  pairs = substitute_all(ids, :identifier, with_format("*0|*1|*2|*3|*4|*5|*6|*7|*8"))
  expect pairs.stand_ins.all((_, given) => given.ends_with("9"))
  expect Set.of(pairs.stand_ins.map((_, given) => "{given.last_bytes(20)}")).size == ids.size
}

test "an IBAN keeps its country and its validity, whatever a pattern fixes" {
  (value, is_valid) = each(
    ("GB82 WEST 1234 5698 7654 32", true),
    ("GB82WEST12345698765432", true),
    ("GB82WEST12345698765532", false),
    ("GB99", false),
  )
  declared = Declarations { ..with_format(each("", "G*", "GB8*", "GB82*", "*32")), check: :iban }
  given = substitute_all([value], :identifier, declared).stand_ins[value]
  expect given.starts_with("GB") and Check.iban.passes(given) == is_valid
}

test "a star that covers only a leading zero doesn't match" {
  (value, format) = each((" 07", "*7"), ("\u{a0}07", "*7"), ("0,007", "*,007"))
  _ = substitute_all([value], :identifier, with_format(format))
}

test "a star that covers only an IBAN's country doesn't match" {
  declared = Declarations { ..with_format("*89"), check: :iban }
  expect substitute_all(["DE89"], :identifier, declared).stand_ins["DE89"].starts_with("DE")
}

test "there's no stand-in if a pattern leaves only the check digits" {
  (value, format, check) =
    each(("18", "1*", Check.luhn), ("NO9386011117947", "NO*86011117947", Check.iban))
  var pairs = Substitutions.new()
  expect pairs.declare(Declarations { ..with_format(format), check })
  expect invent(value, :identifier, pairs) is none
}

// A way to write whole numbers, which gives each just one spelling.
data Notation { plus: Text, separator: Text, space: Char, padding: Padding }
type Padding = bare | before | after | both | right_aligned | left_aligned

fn Notation.write(self, number: Int) -> Text {
  sign: Text = if number < 0 { "-" } else { @plus }
  text = sign + number.abs().with_commas().replace(",", @separator)
  match @padding {
    :bare => text
    :before => "{@space}{text}"
    :after => "{text}{@space}"
    :both => "{@space}{text}{@space}"
    :right_aligned => "{@space}".repeat(16 - text.char_count()) + text
    :left_aligned => text + "{@space}".repeat(16 - text.char_count())
  }
}

fn number_in(text: Str) -> Int {
  text.bytes.filter(byte => byte.is_digit() or byte == '-').to_int() else panic("that's a number")
}

type SpaceAt = Int where 0 <= it < 3

// So stand-ins that differ are different numbers.
test "a whole number's stand-in is a number that's written the same way" (
  drawn: i32,
  has_plus: Bool,
  space_at: SpaceAt,
  padding: Padding,
  style: Style,
) {
  space = " \t\u{a0}".char_list()[space_at]
  for separator in ["", ",", ".", " ", "'", "’", "\u{a0}", "\u{202f}"] {
    notation = Notation { plus: if has_plus { "+" } else { "" }, separator, space, padding }
    for number in [Int(drawn), 7, -7, 42, 1234, -1_234_567] {
      value = notation.write(number)
      lowest = Shape.of(value, style).nth(0)
      for given in [substitute_all([value], style).stand_ins[value], lowest] {
        expect given == notation.write(number_in(given))
      }
    }
  }
}
