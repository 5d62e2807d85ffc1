// What a plan may declare about a group, so that its stand-ins pass the client's own checks.
import ./patterns { Pattern }
import ./shapes

pub data Declarations { placeholders: List<Text> = [], patterns: List<Pattern> = [] }

// Everything that `other` declares is declared here too.
pub fn Declarations.includes(self, other: Declarations) -> Bool {
  other.placeholders.all(placeholder => @placeholders.has(placeholder))
    and other.patterns.all(pattern => @patterns.has(pattern))
}

// Whether the table may hold this pair. A placeholder is copied, so it's in no pair.
pub fn Declarations.allows(self, original: Str, stand_in: Str) -> Bool {
  not @placeholders.has(original)
    and not @placeholders.has(stand_in)
    and @find_pattern(stand_in) == @find_pattern(original)
}

// Returns the position of the pattern that the value falls under.
pub fn Declarations.find_pattern(self, value: Str) -> Size? {
  patterns.find_best(@patterns, value, shapes.kept_zero_size(value))
}

// How many characters have to stay at a value's start, and at its end.
pub fn Declarations.fixed_ends(self, value: Str) -> (Int, Int) {
  pattern = @patterns[@find_pattern(value) else return (0, 0)]
  (pattern.start.char_count(), pattern.end.char_count())
}
