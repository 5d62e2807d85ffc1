// The rules for values that may load as numbers. A stand-in mustn't gain a leading zero, or 042 and
// 42 would be one key in an integer column. So would 0,007 and 7, -04 and -4, and -0 and 0.

// A number's first digit either stays a zero, or becomes one of 1 to 9.
pub data FirstDigit { char_index: Size, stays_zero: Bool }

// Returns none if no rule limits the text's digits, as for 7, 7.5 or C-042.
pub fn first_digit(text: Str) -> FirstDigit? {
  spec codes = utf8_chars(text)
  claim if result is some(first) {
    first.char_index < codes.size and is_digit(codes[first.char_index])
  }

  // A zero stays only if there's another digit to replace.
  claim if result is some(first) and first.stays_zero {
    any later in first.char_index + 1..codes.size { is_digit(codes[later]) }
  }

  claim every digits: Span {
    not is_plain_number(codes, digits)
      or is_lone_digit(codes, digits)
      or (result is some(first) and first.char_index == digits.start and not first.stays_zero)
  }

  value = text.char_list()
  start = try value.find_where(character => not is_space(character))
  end = 1 + try value.find_last_where(character => not is_space(character))
  is_signed = value[start] is '-' | '+'
  at = if is_signed { start + 1 } else { start }
  match value[at..end] {
    ['0'..='9'] if is_signed => FirstDigit { char_index: at, stays_zero: false }
    ['0'..='9', ..] if continues_number(value[at + 1..end]) => FirstDigit {
      char_index: at,
      stays_zero: value[at] == '0',
    }
    else => none
  }
}

// Returns the leading zero that a value keeps, with any spaces and sign before it, or else "".
pub fn kept_zero(value: Str) -> Str {
  (before, some(_)) = value.cut('0') else return ""
  if first_digit(value)?.stays_zero == true { value.first_bytes(before.size + 1) } else { "" }
}

// None of these is replaced, so a stand-in has its spaces where its value does.
fn is_space(character: Char) -> Bool {
  character is ' ' | '\t' | '\u{a0}' | '\u{2000}'..='\u{200a}' | '\u{202f}' | '\u{3000}'
}

fn continues_number(rest: [Char]) -> Bool {
  rest is ['0'..='9', ..] or (not rest.is_empty() and is_thousands(rest))
}

// Whether it's all groups of three digits, each after a separator, as in ",234,567".
fn is_thousands(rest: [Char]) -> Bool {
  for at, character in rest {
    separates = character is ',' | '.' | '\'' | '’' or is_space(character)
    if not (if at % 4 == 0 { separates } else { character is '0'..='9' }) { return false }
  }

  rest.size % 4 == 0
}

pub spec fn is_digit(code: Int) -> Bool { '0' <= code <= '9' }

pub spec data Span { start: Int, end: Int }

// The span holds the digits of a whole number with no needless zero or sign, and around that number
// are only spaces. Written in any one way, each number has just one such spelling, so two of
// these that differ as text are different keys in an integer column too.
pub spec fn is_plain_number(codes: [Int], digits: Span) -> Bool {
  Span { start, end } = digits
  0 <= start < end <= codes.size
    and (every at in 0..start { codes[at] == ' ' or (at == start - 1 and codes[at] == '-') })
    and (every at in end..codes.size { codes[at] == ' ' })
    and is_digit(codes[start])
    and (codes[start] != '0' or is_lone_digit(codes, digits))
    and ((every at in start..end { is_digit(codes[at]) }) or every at in start..end {
      if (end - at) % 4 == 0 { is_separator(codes[at]) } else { is_digit(codes[at]) }
    })
}

pub spec fn is_lone_digit(codes: [Int], digits: Span) -> Bool {
  digits.end == digits.start + 1 and codes.get(digits.start - 1) != Int('-')
}

spec fn is_separator(code: Int) -> Bool {
  code == ',' or code == '.' or code == ' ' or code == '\''
}
