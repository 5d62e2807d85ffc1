// What the table guarantees from month to month, as README.md reports it.
part of codebook

// Rows that joined in the real files join in the converted ones, and no others do, however much
// the table has grown in between.
pub proof fn joins_are_kept(
  earlier: Codebook,
  later: Codebook,
  group: Text,
  one: Text,
  other: Text,
) {
  require later.extends(earlier), earlier.stand_in(group, one) is not none

  claim (earlier.stand_in(group, one) == later.stand_in(group, other)) == (one == other)
}

// Only a placeholder, or a value such as "" or "-", can come out as it went in.
pub proof fn no_real_value_stays(book: Codebook, group: Text, value: Text) {
  claim if book.stand_in(group, value) == value {
    book.is_placeholder(group, value) or shapes.has_nothing_to_replace(value)
  }
}

// A delivered cell passes the client's checks exactly if the real one did, even those that are
// declared in a later month.
pub proof fn cells_pass_the_same_checks(
  earlier: Codebook,
  later: Codebook,
  group: Text,
  real: Text,
  given: Text,
) {
  require later.extends(earlier), earlier.stand_in(group, real) == given

  spec declared = later.declared_for(group)
  claim declared.placeholders.has(given) == declared.placeholders.has(real)
  claim if declared.check is some(check) { check.passes(given) == check.passes(real) }

  // A stand-in from before revision 1 may have gained or lost a leading zero (older_vaults.stet).
  claim declared.find_pattern(given) == declared.find_pattern(real)
    or declared.find_pattern_before_revision_1(given)
      == declared.find_pattern_before_revision_1(real)

  prove given == real or declared.tolerates_saved(real, given)
}

pub proof fn no_declaration_is_dropped(earlier: Codebook, later: Codebook, group: Text) {
  require later.extends(earlier)

  spec first = earlier.declared_for(group)
  spec now = later.declared_for(group)
  claim every placeholder in first.placeholders { now.placeholders.has(placeholder) }
  claim every pattern in first.patterns { now.patterns.has(pattern) }
  claim first.check is none or now.check == first.check
}

// A cell that named a customer or an order in one month names them in every later one.
pub proof fn cells_keep_their_meaning(earlier: Codebook, later: Codebook, group: Text, cell: Text) {
  require later.extends(earlier), earlier.stand_in(group, cell) is not none

  claim later.id_in(group, cell) == earlier.id_in(group, cell)
}

// Two dates of one customer get the same shift, whether their rows name the customer, an order or a
// parcel, and however much the table has grown in between.
pub proof fn a_customer_has_one_shift(
  earlier: Codebook,
  earlier_group: Text,
  earlier_value: Text,
  later: Codebook,
  later_group: Text,
  later_value: Text,
  customer: Customer,
) {
  require later.extends(earlier)
  require earlier.owners.belongs_to(earlier_group, earlier_value, customer)
  require later.owners.belongs_to(later_group, later_value, customer)

  claim if earlier.shift(earlier_group, earlier_value) is some(shift) {
    later.shift(later_group, later_value) == shift
  }
}

// No later plan or export can change the shift of a date whose row names its customer.
pub proof fn customers_keep_their_shifts(
  earlier: Codebook,
  later: Codebook,
  group: Text,
  id: Text,
) {
  require later.extends(earlier), not earlier.owners.is_owned(group)

  claim if earlier.shift(group, id) is some(shift) { later.shift(group, id) == shift }
}

// So the rules about two tables hold over any number of months.
pub proof fn growth_adds_up(first: Codebook, second: Codebook, third: Codebook) {
  require second.extends(first), third.extends(second)

  claim third.extends(first)
}
