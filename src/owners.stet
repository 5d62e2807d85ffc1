// Who owns what. A file of shipments may name only the order, and its dates still have to move with
// those of the customer who placed that order, perhaps in an earlier month.
import bytes { Bytes }
import ./refusal { Refusal }

// A random number that stands for one reading of one export.
pub type RunId = distinct Int

pub type Owners { by_group: Map<Text, OwnedGroup> }

data OwnedGroup { owner_group: Text, links: Map<Text, Link> }
data Link { owner: Text, run: RunId }

pub Owners is Bytes

pub fn Owners.new() -> Owners { Owners { by_group: Map() } }

pub fn Owners.is_owned(self, group: Str) -> Bool { @by_group.has(group) }

// Records that each value of `group` belongs to a value of `owner_group`.
pub fn Owners.declare(edit self, group: Str, owner_group: Str) {
  if @by_group.get(group) is some(known) {
    if known.owner_group == owner_group { return }
    fail Refusal("the group {group} is already owned by the group {known.owner_group}")
  }

  var top = owner_group
  while @by_group.get(top) is some(above) { top = above.owner_group }
  if top == group { fail Refusal("the group {group} would own itself") }
  @by_group[group] = OwnedGroup { owner_group, links: Map() }
}

// A later export may give a value another owner, as when two accounts are merged. Two owners in one
// export would leave its dates with no right shift.
pub fn Owners.link(edit self, group: Str, value: Str, owner: Str, run: RunId) {
  if value.is_empty() { return }
  edit owned = @by_group.get(group) else panic("the plan's owners are declared before any row")
  if owned.links.get(value) is some(known) and known.run == run and known.owner != owner {
    fail Refusal("another row gives this value a different owner")
  }

  owned.links[value] = Link { owner, run }
}

// A value of a group that nothing owns. `id` is empty if a cell on the way to it was.
pub data Customer { group: Str, id: Str }

// Follows a value's owners to the top. Returns none if no export has said who one of them is.
pub fn Owners.customer_of(self, group: Str, value: Str) -> Customer? {
  var found = Customer { group, id: value }
  while not found.id.is_empty() and @by_group.get(found.group) is some(owned) {
    found = Customer { group: owned.owner_group, id: (try owned.links.get(found.id)).owner }
  }

  found
}
