// What "the same shape" means. A shape lists the characters that may stand at each position of a
// value. No stand-in fits two shapes, so using up one shape's values takes none from another.
import unicode
import ./numbers { Span, is_lone_digit, is_plain_number }

// Names and identifiers have the same shapes, but a name's stand-in is made to be pronounceable.
// With `hex`, the letters A to F stay among A to F.
pub type Style = name | identifier | hex

// A run of consecutive characters, by their code points.
pub data Alphabet { first: CodePoint, last: CodePoint } where first <= last

pub type CodePoint = Int where 0 <= it <= 0x10_ffff

fn between(first: Char, last: Char) -> Alphabet { Alphabet { first: Int(first), last: Int(last) } }

fn Alphabet.size(self) -> Int { @last - @first + 1 }

spec fn Alphabet.has(self, code: Int) -> Bool { @first <= code <= @last }

spec fn Alphabet.can_replace(self, real: Int, style: Style) -> Bool {
  every code in @first..=@last { is_same_kind(code, real, style) }
}

fn Alphabet.nth(self, index: Int) -> Char {
  require 0 <= index < @size()
  claim @has(Int(result))

  Char.of(u32(@first + index)) else panic("an alphabet holds only valid characters")
}

table ascii_alphabet(character: Char, style: Style) -> Alphabet {
  '0'..='9' | _    => between('0', '9')
  'a'..='f' | :hex => between('a', 'f')
  'g'..='z' | :hex => between('g', 'z')
  'A'..='F' | :hex => between('A', 'F')
  'G'..='Z' | :hex => between('G', 'Z')
  'a'..='z' | _    => between('a', 'z')
  'A'..='Z' | _    => between('A', 'Z')
  _         | _    => between(character, character)
}

// Letters outside ASCII stay outside it, so that the test data still exercises encodings.
table script_alphabet(script: unicode.Script, is_upper: Bool) -> Alphabet {
  :cyrillic   | true  => between('\u{410}', '\u{42f}')
  :cyrillic   | false => between('\u{430}', '\u{44f}')
  :greek      | true  => between('\u{391}', '\u{3a1}')
  :greek      | false => between('\u{3b1}', '\u{3c9}')
  :hebrew     | _     => between('\u{5d0}', '\u{5ea}')
  :arabic     | _     => between('\u{621}', '\u{63f}')
  :devanagari | _     => between('\u{905}', '\u{939}')
  :thai       | _     => between('\u{e01}', '\u{e2e}')
  :hiragana   | _     => between('\u{3041}', '\u{3096}')
  :katakana   | _     => between('\u{30a1}', '\u{30fa}')
  :han        | _     => between('\u{4e00}', '\u{9fa5}')
  :hangul     | _     => between('\u{ac00}', '\u{d7a3}')
  :inherited  | _     => between('\u{300}', '\u{30c}')    // combining accents
  :common     | _     => between('\u{25a0}', '\u{25ff}')  // symbols and emoji
  _           | true  => between('À', 'Ö')
  _           | false => between('à', 'ö')
}

// Anything that isn't plainly a space or punctuation may identify someone.
spec fn may_identify(character: Char) -> Bool {
  if Int(character) < 0x80 {
    character is '0'..='9' | 'a'..='z' | 'A'..='Z'
  } else {
    unicode.category(character) is not (:connector_punctuation | :dash_punctuation
      | :open_punctuation | :close_punctuation | :initial_punctuation | :final_punctuation
      | :other_punctuation | :space_separator | :line_separator | :paragraph_separator)
  }
}

pub spec fn has_nothing_to_replace(value: Str) -> Bool {
  every character in value.chars { not may_identify(character) }
}

// What may take a character's place. Outside ASCII, that's left to the tests.
spec fn is_same_kind(fake: Int, real: Int, style: Style) -> Bool {
  if real >= 0x80 { return true }
  if style is :hex and is_hex_letter(fake) != is_hex_letter(real) { return false }
  if '0' <= real <= '9' { return '0' <= fake <= '9' }
  if 'a' <= real <= 'z' { return 'a' <= fake <= 'z' }
  if 'A' <= real <= 'Z' { return 'A' <= fake <= 'Z' }
  fake == real
}

spec fn is_hex_letter(code: Int) -> Bool { 'a' <= code <= 'f' or 'A' <= code <= 'F' }

pub spec fn looks_like(stand_in: Str, original: Str, style: Style) -> Bool {
  (fake, real) = (utf8_chars(stand_in), utf8_chars(original))
  fake.size == real.size
    and (every at in 0..real.size { is_same_kind(fake[at], real[at], style) })
    and every digits: Span {
      is_plain_number(fake, digits) or not is_plain_number(real, digits)
    }
}

fn alphabet_of(character: Char, style: Style) -> Alphabet {
  claim result.can_replace(Int(character), style)
  claim if may_identify(character) { result.first < result.last }

  if Int(character) < 0x80 { return ascii_alphabet(character, style) }
  if unicode.digit_value(character) is some(digit) {
    zero = Int(character) - digit
    return Alphabet { first: zero, last: zero + 9 }
  }

  category = unicode.category(character).label
  if category.starts_with("P") or category.starts_with("Z") { return between(character, character) }
  script_alphabet(unicode.script(character), unicode.is_upper(character))
}

pub fn is_replaced(character: Char) -> Bool { alphabet_of(character, :identifier).size() > 1 }

// What each character may become, whatever stands around it.
pub fn alphabets_of(value: Str, style: Style) -> List<Alphabet> {
  spec characters = value.chars.remaining()
  claim result.size == characters.size
  claim every at, alphabet in result { alphabet == alphabet_of(characters[at], style) }

  var alphabets = List<Alphabet>()
  for character in value.chars {
    invariant alphabets.size <= characters.size
      and _rest.chars.remaining() == characters[alphabets.size..]

    alphabets.push(alphabet_of(character, style))
  }

  alphabets
}

pub data Shape { alphabets: List<Alphabet> }

pub spec fn Shape.varies(self) -> Bool {
  any alphabet in @alphabets { alphabet.first < alphabet.last }
}

// The text has one character from each of these alphabets, in order.
spec fn is_spelled_from(text: Str, alphabets: [Alphabet]) -> Bool {
  codes = utf8_chars(text)
  codes.size == alphabets.size and every at, alphabet in alphabets { alphabet.has(codes[at]) }
}

pub spec fn Shape.fits(self, value: Str) -> Bool { is_spelled_from(value, @alphabets) }

pub fn Shape.has(self, value: Str) -> Bool {
  claim result == @fits(value)

  characters = value.char_list()
  if characters.size != @alphabets.size { return false }
  for at, alphabet in @alphabets {
    if not (alphabet.first <= Int(characters[at]) <= alphabet.last) { return false }
  }

  true
}

// Each character stays of its kind, and a plain number can't gain a leading zero.
pub spec fn Shape.suits(self, value: Str, style: Style) -> Bool {
  codes = utf8_chars(value)
  @alphabets.size == codes.size
    and (every at, alphabet in @alphabets { alphabet.can_replace(codes[at], style) })
    and every digits: Span {
      not is_plain_number(codes, digits)
        or is_lone_digit(codes, digits)
        or @alphabets[digits.start].first > '0'
    }
}

pub proof fn what_fits_looks_alike(shape: Shape, value: Str, style: Style) {
  require shape.suits(value, style)

  claim every made: Text {
    if shape.fits(made) { looks_like(made, value, style) }
  }
}

pub fn Shape.of(value: Str, style: Style) -> Shape {
  claim result.suits(value, style)
  claim result.varies() or has_nothing_to_replace(value)

  var alphabets = alphabets_of(value, style)
  if numbers.first_digit(value) is some(digit) {
    alphabets[digit.char_index] = if digit.stays_zero {
      between('0', '0')
    } else {
      between('1', '9')
    }
  }

  prove every at, alphabet in alphabets { alphabet.can_replace(utf8_chars(value)[at], style) }
  Shape { alphabets }
}

// Narrows a value's shape, so that this many characters stay at its start and at its end.
pub fn Shape.fix_ends(edit self, value: Str, start_count: Int, end_count: Int) {
  claim every style: Style {
    if (old self).suits(value, style) { @suits(value, style) }
  }

  if start_count == 0 and end_count == 0 { return }
  characters = value.char_list()
  for at, character in characters {
    if at < start_count or characters.size - at <= end_count {
      @alphabets[at] = between(character, character)
    }
  }
}

// Only this many of a shape's values are numbered, which is more than any memory could hold.
const max_numbered = 1 << 40

// Returns how many values `nth` can make.
pub fn Shape.count(self) -> Int {
  claim 1 <= result <= max_numbered
  claim (result > 1) == @varies()

  var count = 1
  for alphabet in @alphabets { count = min(count * alphabet.size(), max_numbered) }

  count
}

// If not, `nth` may vary only a value's first characters.
pub fn Shape.is_all_numbered(self) -> Bool { @count() < max_numbered }

// Each index below `count()` gives a different value.
pub fn Shape.nth(self, index: Size) -> Text {
  claim @fits(result)

  var value = "", rest: Int = index
  for at, alphabet in @alphabets {
    invariant is_spelled_from(value, @alphabets[..at])

    value.push_char(alphabet.nth(rest % alphabet.size()))
    rest /= alphabet.size()
  }

  value
}

pub fn Shape.random_value(self) -> Text {
  claim @fits(result)

  var value = ""
  for at, alphabet in @alphabets {
    invariant is_spelled_from(value, @alphabets[..at])

    value.push_char(alphabet.nth(Random.below(alphabet.size())))
  }

  value
}

// Like `random_value`, but its ASCII letters alternate between consonants and vowels.
pub fn Shape.random_name(self) -> Text {
  claim @fits(result)

  var name = "", is_vowel = Random.below(4) == 0
  for at, alphabet in @alphabets {
    invariant is_spelled_from(name, @alphabets[..at])

    letters = if is_vowel { "aeiou" } else { "bcdfghjklmnprstvwz" }
    letter = letters[Random.below(letters.size)]
    is_plain_letter = alphabet == between('a', 'z') or alphabet == between('A', 'Z')
    index = if is_plain_letter { Int(letter - 'a') } else { Random.below(alphabet.size()) }
    name.push_char(alphabet.nth(index))
    is_vowel = not is_vowel
  }

  name
}
