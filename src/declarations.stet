// What a plan may declare about a group, so that its stand-ins pass the client's own checks.
import ./check_digits { Check }
import ./numbers
import ./patterns { Pattern }

pub data Declarations {
  placeholders: List<Text> = [],
  patterns: List<Pattern> = [],
  check: Check? = none,
}

// Everything that `other` declares is declared here too.
pub fn Declarations.includes(self, other: Declarations) -> Bool {
  other.placeholders.all(placeholder => @placeholders.has(placeholder))
    and other.patterns.all(pattern => @patterns.has(pattern))
    and (other.check is none or other.check == @check)
}

// Whether the value may be given this stand-in.
pub fn Declarations.allows_new(self, original: Str, stand_in: Str) -> Bool {
  @allows_patterns_aside(original, stand_in) and @find_pattern(stand_in) == @find_pattern(original)
}

// Whether the table may hold this pair.
pub fn Declarations.allows(self, original: Str, stand_in: Str) -> Bool {
  @allows_patterns_aside(original, stand_in)
    and (@find_older_pattern(stand_in) == @find_older_pattern(original)
      or @find_pattern(stand_in) == @find_pattern(original))
}

// A placeholder is copied, so it's in no pair.
fn Declarations.allows_patterns_aside(self, original: Str, stand_in: Str) -> Bool {
  if @placeholders.has(original) or @placeholders.has(stand_in) { return false }
  check = @check else return true
  check.passes(stand_in) == check.passes(original)
    and stand_in.starts_with(original.first_bytes(check.kept_size(original)))
}

// Returns the position of the pattern that the value falls under.
pub fn Declarations.find_pattern(self, value: Str) -> Size? {
  if @patterns.is_empty() { return none }
  patterns.find_best(@patterns, value, max(numbers.kept_zero(value).size, @kept_size(value)))
}

// Older versions replaced the zero of " 07" or "0,007" like any digit, so under *7 they may have
// saved " 37" for " 07". This judges a value as they did, or their tables wouldn't open.
pub fn Declarations.find_older_pattern(self, value: Str) -> Size? {
  kept_zero_size: Size = match value.bytes {
    ['0', '0'..='9', ..] => 1
    ['-' | '+', '0', '0'..='9', ..] => 2
    else => 0
  }

  patterns.find_best(@patterns, value, max(kept_zero_size, @kept_size(value)))
}

// How many characters have to stay at a value's start, and at its end, whatever its shape.
pub fn Declarations.fixed_ends(self, value: Str) -> (Int, Int) {
  kept = @kept_size(value)
  at = @find_pattern(value) else return (kept, 0)
  (max(@patterns[at].start.char_count(), kept), @patterns[at].end.char_count())
}

// How much of a value's start its check keeps, under any pattern. It's all ASCII.
fn Declarations.kept_size(self, value: Str) -> Size { @check?.kept_size(value) else 0 }
