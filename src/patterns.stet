// Patterns such as C-* and *.co.uk, which fix the start and the end of a value.
import ./shapes

pub data Pattern { start: Text, end: Text }

// Returns none unless the text has exactly one *, and something else.
pub fn Pattern.parse(text: Str) -> Pattern? {
  (start, some(end)) = text.cut('*') else return none
  if end.has('*') or text == "*" { return none }
  Pattern { start, end }
}

// The * has to cover something to replace. The value's first `kept` bytes stay in any case.
pub fn Pattern.matches(self, value: Str, kept: Size) -> Bool {
  value.starts_with(@start)
    and value.ends_with(@end)
    and value.slice(max(@start.size, kept), value.size - @end.size) is some(covered)
    and covered.chars.any(shapes.is_replaced)
}

pub fn Pattern.outranks(self, other: Pattern) -> Bool {
  (fixed, other_fixed) = (@fixed_count(), other.fixed_count())
  fixed > other_fixed or (fixed == other_fixed and @start.char_count() > other.start.char_count())
}

fn Pattern.fixed_count(self) -> Int { @start.char_count() + @end.char_count() }

// Returns the position of the pattern that the value falls under.
pub fn find_best(patterns: [Pattern], value: Str, kept: Size) -> Size? {
  claim (result is none) == every pattern in patterns { not pattern.matches(value, kept) }
  claim if result is some(at) {
    at < patterns.size and patterns[at].matches(value, kept) and every other in patterns {
      not (other.matches(value, kept) and other.outranks(patterns[at]))
    }
  }

  var best: Size? = none
  for at, pattern in patterns {
    if not pattern.matches(value, kept) { continue }
    if best is some(leader) and not pattern.outranks(patterns[leader]) { continue }
    best = at
  }

  best
}
