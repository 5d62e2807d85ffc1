// The folders that a conversion works in.
import io
import ./refusal { Refusal }

// `staging` is where a set is put together, out of the developers' sight.
pub data Places { export: Path, vault: Path, staging: Path, delivery: Path }

// Paths are compared with their links resolved, and not by how they're spelled.
pub fn Places.check_apart(self) {
  // The developers can't see the table, the real files or an unfinished set.
  claim if succeeds { were_found_apart(@vault, @delivery) }
  claim if succeeds { were_found_apart(@export, @delivery) }
  claim if succeeds { were_found_apart(@staging, @delivery) }

  // Neither the table nor a converted file can be taken for part of an export.
  claim if succeeds { were_found_apart(@vault, @export) }
  claim if succeeds { were_found_apart(@staging, @export) }

  // Folders are refused only if one was found inside another.
  claim if fails Refusal(_) { io.is_within returned true }

  check_pair("vault", @vault, "delivery", @delivery)
  check_pair("export", @export, "delivery", @delivery)
  check_pair("export", @export, "vault", @vault)
  check_pair("staging", @staging, "delivery", @delivery)
  check_pair("staging", @staging, "export", @export)
}

spec fn were_found_apart(first: Path, second: Path) -> Bool {
  io.is_within(first, second) returned false and io.is_within(second, first) returned false
}

fn check_pair(first_role: Str, first: Path, second_role: Str, second: Path) {
  if io.is_within(first, second) or io.is_within(second, first) {
    fail Refusal("the {first_role} and {second_role} folders can't be inside one another")
  }
}
