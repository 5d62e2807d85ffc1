// What older versions saved in a vault, and how that's read today. Every saved stand-in and shift
// stays. Each version is named for what it lacked, and lacked all that comes after that too.
// older_vaults.tests has files that they saved.
//
// Before signs, the first digit after a sign was replaced like any other, so -12 may have -04, and
// -3 may have -0. `Codebook.reserve_older_numbers` keeps new values from getting -4 and 0, and
// `Codebook.learn_value` accepts such a stand-in for a hex column.
//
// Before declarations, a group had no placeholders, patterns or check digits. It's read as
// declaring none, and a plan may add those that its pairs obey.
//
// Before weekdays, the table was a `CodebookV1`, and neither it nor the ledger had a unit. Both are
// read as moving dates by days. Every customer who was named as an owner has a shift, even if they
// had no date. `init` drew nobody's, which is dropped only if no run has saved the table since.
//
// Before revision 1, the ledger had no revision. It's read as 0, so those sets are never resumed,
// but start over. And the first digit behind a space or before a thousands separator was replaced
// like any other, so under *7, " 07" may have " 37". `Declarations.tolerates_saved` accepts that.

// Returns the plain spelling of a stand-in that gained a zero after its minus sign, such as -4 for
// -04, since an integer column can't tell the two apart.
pub fn number_to_reserve(original: Str, stand_in: Str) -> Text? {
  if not stand_in.starts_with("-0") or original.starts_with("-0") { return none }
  "{try stand_in.to_int()}"
}

// How many bytes of a value were kept as its leading zero, where `numbers.kept_zero` decides today.
pub fn kept_zero_size_before_revision_1(value: Str) -> Size {
  match value.bytes {
    ['0', '0'..='9', ..] => 1
    ['-' | '+', '0', '0'..='9', ..] => 2
    else => 0
  }
}
