import random

fn substitute_all(values: [Text], style: Style) -> Substitutions {
  var pairs = Substitutions.new()
  for value in values {
    stand_in = invent(value, style, pairs) else panic("the shape has room")
    expect stand_in != value and Shape.of(stand_in, style) == Shape.of(value, style)
    pairs.add(value, stand_in)
  }

  pairs
}

test "ids that fill their shapes all get stand-ins, and none gets itself" (seed: u16) {
  var ids = List.filled_by(100, id => "{id}"), rng = random.new(seed)
  rng.shuffle(edit ids)
  expect substitute_all(ids, :identifier).originals.keys().sorted() == ids.sorted()
}

test "different whole numbers get different numbers" (style: Style, seed: u16) {
  var ids = List.filled_by(41, at => "{at - 30}"), rng = random.new(seed)
  rng.shuffle(edit ids)
  stand_ins = substitute_all(ids, style).stand_ins.values()
  expect Set.of(stand_ins.filter_map(stand_in => stand_in.to_int())).size == ids.size
}

test "the last value of a shape is never left with itself" {
  for _ in 0..500 { _ = substitute_all(["a", "b", "c", "d", "e", "f"], :hex) }
}

test "names go on when the pronounceable ones have run out" {
  shape = Shape.of("Jo", :name)
  names = List.filled_by(shape.count(), index => shape.nth(index))
  expect substitute_all(names, :name).originals.size == 26 * 26
}

test "a name's stand-in can be pronounced" {
  name = invent("Schwartz", :name, Substitutions.new()) else panic("the shape has room")
  expect name.lower_ascii().bytes.count(letter => "aeiou".bytes.has(letter)) == 4
}

test "a value with a letter or a digit never stands for itself" (text: Text, style: Style) {
  _ = substitute_all(["{text}{each("a", "Z", "0", "é", "王")}"], style)
}

test "a value with nothing to replace stands for itself" {
  value = each("", "-", "? ?")
  expect invent(value, each(Style.all), Substitutions.new()) == value
}

test "there's no stand-in once values of another style have taken them all" {
  var pairs = Substitutions.new()
  for letter in ["b", "c", "d", "e", "f"] { pairs.add("not {letter}", letter) }
  expect invent("a", :hex, pairs) is none
}
