// What a plan may declare about a group, so that its stand-ins pass the client's own checks.
import ./check_digits { Check }
import ./patterns { Pattern }
import ./shapes

pub data Declarations {
  placeholders: List<Text> = [],
  patterns: List<Pattern> = [],
  check: Check? = none,
}

// Everything that `other` declares is declared here too.
pub fn Declarations.includes(self, other: Declarations) -> Bool {
  other.placeholders.all(placeholder => @placeholders.has(placeholder))
    and other.patterns.all(pattern => @patterns.has(pattern))
    and (other.check is none or other.check == @check)
}

// Whether the table may hold this pair. A placeholder is copied, so it's in no pair.
pub fn Declarations.allows(self, original: Str, stand_in: Str) -> Bool {
  if @placeholders.has(original) or @placeholders.has(stand_in) { return false }
  if @check is some(check) {
    if check.passes(stand_in) != check.passes(original) { return false }
    if not stand_in.starts_with(original.first_bytes(check.kept_size(original))) { return false }
  }

  @find_pattern(stand_in) == @find_pattern(original)
}

// Returns the position of the pattern that the value falls under.
pub fn Declarations.find_pattern(self, value: Str) -> Size? {
  patterns.find_best(@patterns, value, @kept_size(value))
}

// How many characters have to stay at a value's start, and at its end.
pub fn Declarations.fixed_ends(self, value: Str) -> (Int, Int) {
  kept = @kept_size(value)
  at = @find_pattern(value) else return (kept, 0)
  (max(@patterns[at].start.char_count(), kept), @patterns[at].end.char_count())
}

// How much of a value's start its treatment keeps, under any pattern. It's all ASCII.
fn Declarations.kept_size(self, value: Str) -> Size {
  max(shapes.kept_zero_size(value), @check?.kept_size(value) else 0)
}
