// The folders that a conversion works in.
import io
import ./refusal { Refusal }

// `staging` is where a set is put together, out of the developers' sight.
pub data Places { export: Path, vault: Path, staging: Path, delivery: Path }

// Paths are compared with their links resolved, and not by how they're spelled.
pub fn Places.check_apart(self) {
  claim if succeeds { io.is_within(@vault, @delivery) returned false }

  check_pair("vault", @vault, "delivery", @delivery)
  check_pair("export", @export, "delivery", @delivery)
  check_pair("export", @export, "vault", @vault)
  check_pair("staging", @staging, "delivery", @delivery)
  check_pair("staging", @staging, "export", @export)
}

fn check_pair(first_role: Str, first: Path, second_role: Str, second: Path) {
  if io.is_within(first, second) or io.is_within(second, first) {
    fail Refusal("the {first_role} and {second_role} folders can't be inside one another")
  }
}
