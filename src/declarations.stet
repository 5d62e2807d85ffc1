// What a plan may declare about a group, so that its stand-ins pass the client's own checks.
import ./check_digits { Check }
import ./numbers
import ./older_vaults
import ./patterns { Pattern }

pub data Declarations {
  placeholders: List<Text> = [],
  patterns: List<Pattern> = [],
  check: Check? = none,
}

// Everything that `other` declares is declared here too.
pub fn Declarations.includes(self, other: Declarations) -> Bool {
  other.placeholders.all(placeholder => @placeholders.has(placeholder))
    and other.patterns.all(pattern => @patterns.has(pattern))
    and (other.check is none or other.check == @check)
}

// Whether the value may be given this stand-in.
pub fn Declarations.allows(self, original: Str, stand_in: Str) -> Bool {
  @fits_placeholders_and_check(original, stand_in)
    and @find_pattern(stand_in) == @find_pattern(original)
}

// Whether the table may hold this pair. It may obey its pattern as that was read when it was saved,
// or an older table wouldn't open.
pub fn Declarations.tolerates_saved(self, original: Str, stand_in: Str) -> Bool {
  @fits_placeholders_and_check(original, stand_in)
    and (@find_pattern_before_revision_1(stand_in) == @find_pattern_before_revision_1(original)
      or @find_pattern(stand_in) == @find_pattern(original))
}

// A placeholder is copied, so it's in no pair.
fn Declarations.fits_placeholders_and_check(self, original: Str, stand_in: Str) -> Bool {
  if @placeholders.has(original) or @placeholders.has(stand_in) { return false }
  check = @check else return true
  check.passes(stand_in) == check.passes(original)
    and stand_in.starts_with(original.first_bytes(check.kept_size(original)))
}

// Returns the position of the pattern that the value falls under.
pub fn Declarations.find_pattern(self, value: Str) -> Size? {
  if @patterns.is_empty() { return none }
  patterns.find_best(@patterns, value, max(numbers.kept_zero(value).size, @kept_size(value)))
}

pub fn Declarations.find_pattern_before_revision_1(self, value: Str) -> Size? {
  kept_zero_size = older_vaults.kept_zero_size_before_revision_1(value)
  patterns.find_best(@patterns, value, max(kept_zero_size, @kept_size(value)))
}

// How many characters have to stay at a value's start, and at its end, whatever its shape.
pub fn Declarations.fixed_ends(self, value: Str) -> (Int, Int) {
  kept = @kept_size(value)
  at = @find_pattern(value) else return (kept, 0)
  (max(@patterns[at].start.char_count(), kept), @patterns[at].end.char_count())
}

// How much of a value's start its check keeps, under any pattern. It's all ASCII.
fn Declarations.kept_size(self, value: Str) -> Size { @check?.kept_size(value) else 0 }
