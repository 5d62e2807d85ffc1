// What a plan may declare about a group, so that its stand-ins pass the client's own checks.

pub data Declarations { placeholders: List<Text> = [] }

// Everything that `other` declares is declared here too.
pub fn Declarations.includes(self, other: Declarations) -> Bool {
  other.placeholders.all(placeholder => @placeholders.has(placeholder))
}

// Whether the table may hold this pair. A placeholder is copied, so it's in no pair.
pub fn Declarations.allows(self, original: Str, stand_in: Str) -> Bool {
  not @placeholders.has(original) and not @placeholders.has(stand_in)
}
