// Who owns what. A file of shipments may name only the order, and its dates still have to move with
// those of the customer who placed that order, perhaps in an earlier month.
part proofs/owners

import bytes { Bytes }
import ./refusal { Refusal }

// A random number that stands for one reading of one export.
pub type RunId = distinct Int

pub type Owners { by_group: Map<Text, OwnedGroup> }

data OwnedGroup { owner_group: Text, links: Map<Text, Link> }
data Link { owner: Text, run: RunId }

pub Owners is Bytes

pub fn Owners.new() -> Owners { Owners { by_group: Map() } }

pub fn Owners.is_owned(self, group: Str) -> Bool { @by_group.has(group) }

pub spec fn Owners.group_above(self, group: Str) -> Text? { (try @by_group.get(group)).owner_group }

pub fn Owners.owner_group(self, group: Str) -> Str? {
  claim result == @group_above(group)

  (try @by_group.get(group)).owner_group
}

pub spec fn Owners.owner_of(self, group: Str, value: Str) -> Text? {
  (try (try @by_group.get(group)).links.get(value)).owner
}

// The owner that this run gave the value, if it gave one.
pub spec fn Owners.owner_from(self, run: RunId, group: Str, value: Str) -> Text? {
  link = try (try @by_group.get(group)).links.get(value)
  if link.run == run and not link.owner.is_empty() { link.owner } else { none }
}

// Each owner that the run had given in `earlier` is still here, unchanged.
pub spec fn Owners.keeps_owners_from(self, run: RunId, earlier: Owners) -> Bool {
  every group: Text {
    every value: Text {
      if earlier.owner_from(run, group, value) is some(owner) {
        @owner_from(run, group, value) == owner
      }
    }
  }
}

// The value's owner, or "" for nobody, unless a later row of this run may still name one.
spec fn Owners.settled_owner(self, run: RunId, group: Str, value: Str) -> Text? {
  link = try (try @by_group.get(group)).links.get(value)
  if link.run == run and link.owner.is_empty() { none } else { link.owner }
}

// Whatever had an owner in `earlier` has the same one, and whatever another run had left as
// nobody's still is.
pub spec fn Owners.keeps_settled_owners(self, run: RunId, earlier: Owners) -> Bool {
  every group: Text {
    every value: Text {
      if earlier.settled_owner(run, group, value) is some(owner) {
        @settled_owner(run, group, value) == owner
      }
    }
  }
}

// Each group has the owner that it had in `earlier`. A later export may have given a value another
// owner, but it hasn't left one with nobody.
pub spec fn Owners.extends(self, earlier: Owners) -> Bool {
  every group, owned in earlier.by_group {
    @by_group.get(group) is some(now)
      and now.owner_group == owned.owner_group
      and every value, link in owned.links {
        now.links.get(value) is some(kept) and (link.owner.is_empty() or not kept.owner.is_empty())
      }
  }
}

// Records that each value of `group` belongs to a value of `owner_group`.
pub fn Owners.declare(edit self, group: Str, owner_group: Str) {
  claim if succeeds { @group_above(group) == owner_group }
  claim every any_group: Text {
    every value: Text {
      @owner_of(any_group, value) == (old self).owner_of(any_group, value)
    }
  }

  if @by_group.get(group) is some(known) {
    if known.owner_group == owner_group { return }
    fail Refusal("the group {group} is already owned by the group {known.owner_group}")
  }

  if @top_group(owner_group) == group { fail Refusal("the group {group} would own itself") }
  @by_group[group] = OwnedGroup { owner_group, links: Map() }
}

// What a run does if its export gives a value another owner, as when two accounts are merged.
pub type NewOwners = refuse | accept

// Two owners in one export would leave a value's dates with no right shift, so they're always
// refused. An empty cell names no owner, so it neither replaces one nor contradicts one.
pub fn Owners.link(
  edit self,
  group: Str,
  value: Str,
  owner: Str,
  run: RunId,
  new_owners: NewOwners,
) {
  claim new_owners is :accept or @keeps_settled_owners(run, old self)
  claim if succeeds and not value.is_empty() {
    if owner.is_empty() and (old self).owner_of(group, value) is some(known) {
      @owner_of(group, value) == known
    } else {
      @owner_of(group, value) == owner
    }
  }

  claim every other_group: Text {
    every other: Text {
      (other_group == group and other == value)
        or @owner_of(other_group, other) == (old self).owner_of(other_group, other)
    }
  }

  if value.is_empty() { return }
  edit owned = @by_group.get(group) else panic("the plan's owners are declared before any row")
  if owned.links.get(value) is some(known) {
    if owner.is_empty() { return }
    if known.owner != owner { known.check_change(run, new_owners) }
  }

  owned.links[value] = Link { owner, run }
}

fn Link.check_change(self, run: RunId, new_owners: NewOwners) {
  if @run == run and not @owner.is_empty() {
    fail Refusal("another row gives this value a different owner")
  }

  if @run != run and new_owners is :refuse {
    fail Refusal(
      "an earlier export gave this value a different owner, or none. "
        + "To move its dates with the new owner's, add --accept-new-owners"
    )
  }
}

// A value of a group that nothing owns. `id` is empty if a cell on the way to it was.
pub data Customer { group: Str, id: Str }

spec data Steps { count: Int }

// A chain of owners leads from this value to the customer, who belongs to themselves.
pub spec fn Owners.belongs_to(self, group: Str, value: Str, customer: Customer) -> Bool {
  any steps: Steps { @reaches(group, value, customer, steps.count) }
}

spec fn Owners.reaches(self, group: Str, value: Str, customer: Customer, steps: Int) -> Bool {
  decreases max(steps, 0)

  if value.is_empty() or @group_above(group) is none {
    return group == customer.group and value == customer.id
  }

  steps > 0
    and @group_above(group) is some(above)
    and @owner_of(group, value) is some(owner)
    and @reaches(above, owner, customer, steps - 1)
}

// Follows a value's owners to the top. Returns none if no export has said who one of them is.
pub fn Owners.customer_of(self, group: Str, value: Str) -> Customer? {
  claim if value.is_empty() or not @is_owned(group) { result == Customer { group, id: value } }
  claim every customer: Customer { (result == customer) == @belongs_to(group, value, customer) }

  var found = Customer { group, id: value }
  while not found.id.is_empty() and @by_group.get(found.group) is some(owned) {
    invariant every customer: Customer {
      @belongs_to(found.group, found.id, customer) == @belongs_to(group, value, customer)
    }

    link = try owned.links.get(found.id)
    prove every customer: Customer {
      @belongs_to(found.group, found.id, customer)
        == @belongs_to(owned.owner_group, link.owner, customer)
    } by {
      belongs_as_its_owner(self, found.group, found.id, owned.owner_group, link.owner, customer)
    }

    found = Customer { group: owned.owner_group, id: link.owner }
  }

  found
}

// A chain of owners leads from `group` to `top`, which nothing owns.
pub spec fn Owners.leads_to(self, group: Str, top: Str) -> Bool {
  not @is_owned(top) and any steps: Steps { @ancestor(group, steps) == top }
}

spec fn Owners.ancestor(self, group: Str, steps: Steps) -> Text? {
  decreases max(steps.count, 0)

  if steps.count <= 0 { return group }
  @group_above(try @ancestor(group, Steps { count: steps.count - 1 }))
}

pub fn Owners.top_group(self, group: Str) -> Str {
  claim @leads_to(group, result)

  var top = group
  spec var steps = Steps { count: 0 }
  while @by_group.get(top) is some(above) {
    invariant steps.count >= 0 and @ancestor(group, steps) == top

    top = above.owner_group
    spec steps = Steps { count: steps.count + 1 }
  }

  top
}
