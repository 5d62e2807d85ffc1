// Lemmas about chains of owners.
part of owners

// An order belongs to the same customer as its owner does.
pub proof fn belongs_as_its_owner(
  owners: Owners,
  group: Str,
  value: Str,
  above: Str,
  owner: Str,
  customer: Customer,
) {
  require not value.is_empty()
  require owners.group_above(group) == above, owners.owner_of(group, value) == owner

  claim owners.belongs_to(group, value, customer) == owners.belongs_to(above, owner, customer)

  prove every steps: Steps {
    if owners.reaches(group, value, customer, steps.count) {
      owners.belongs_to(above, owner, customer)
    }
  } by {
    belongs_if_reached(owners, above, owner, customer, Steps { count: steps.count - 1 })
  }

  prove every steps: Steps {
    if owners.reaches(above, owner, customer, steps.count) {
      owners.belongs_to(group, value, customer)
    }
  } by {
    belongs_if_reached(owners, group, value, customer, Steps { count: max(steps.count, 0) + 1 })
  }
}

proof fn belongs_if_reached(
  owners: Owners,
  group: Str,
  value: Str,
  customer: Customer,
  steps: Steps,
) {
  claim if owners.reaches(group, value, customer, steps.count) {
    owners.belongs_to(group, value, customer)
  }
}
