// The substitution table: every stand-in and every customer's shift. It only grows.
part proofs/codebook

import bytes { Bytes }
import clock
import ./dates { Shift, ShiftUnit }
import ./declarations { Declarations }
import ./invention
import ./owners { Customer, NewOwners, Owners, RunId }
import ./refusal { Refusal }
import ./shapes { Style, alphabets_of }
import ./substitutions { Substitutions }

pub type Codebook {
  pub readonly groups: Map<Text, Substitutions>,

  // Each group whose values have been taken for customers, with the shifts of those who have had a
  // date. A group is here even if it has no shifts yet, since that bars it from getting an owner.
  customer_groups: Map<Text, Map<Text, Shift>>,

  unowned_shift: Shift?,  // for a date that's nobody's, once there has been one
  pub readonly owners: Owners,
  pub readonly run: RunId,       // the run that added to it last
  pub readonly unit: ShiftUnit,  // what that run moves dates by
  earlier_runs: Set<RunId>,
}
  claim every method { @extends(old self) }

pub Codebook is Bytes {
  is_saved = true
  version = 2
  customer_groups as "shifts"

  // `init` used to draw the shift for nobody's dates, and any run since may have used it.
  fn upgrade(take old: CodebookV1) -> Codebook {
    Codebook {
      groups: take old.groups,
      customer_groups: take old.shifts,
      unowned_shift: if old.earlier_runs.is_empty() { none } else { old.unowned_shift },
      owners: take old.owners,
      run: old.run,
      unit: :day,
      earlier_runs: take old.earlier_runs,
    }
  }
}

// The table before weekdays (older_vaults.stet).
type CodebookV1 {
  groups: Map<Text, Substitutions>,
  shifts: Map<Text, Map<Text, Shift>>,
  unowned_shift: Shift,
  owners: Owners,
  run: RunId,
  earlier_runs: Set<RunId>,
}

pub CodebookV1 is Bytes

pub fn Codebook.new() -> Codebook {
  Codebook {
    groups: Map(),
    customer_groups: Map(),
    unowned_shift: none,
    owners: Owners.new(),
    run: new_run_id(),
    unit: :day,
    earlier_runs: Set(),
  }
}

fn new_run_id() -> RunId { RunId(clock.random_id(Int.max_value())) }

// Every stand-in and shift of `earlier` is still here, unchanged, and nothing has lost its owner.
pub spec fn Codebook.extends(self, earlier: Codebook) -> Bool {
  keeps_stand_ins = every group, pairs in earlier.groups {
    @groups.get(group) is some(now) and now.extends(pairs)
  }

  keeps_shifts = every group, customers in earlier.customer_groups {
    @customer_groups.get(group) is some(now)
      and every id, shift in customers { now.get(id) == shift }
  }

  // An owner would put its own shift in place of the customer's.
  keeps_customers = every group, _ in earlier.customer_groups {
    @owners.is_owned(group) == earlier.owners.is_owned(group)
  }

  keeps_stand_ins
    and keeps_shifts
    and keeps_customers
    and @owners.extends(earlier.owners)
    and (earlier.unowned_shift is none or @unowned_shift == earlier.unowned_shift)
}

// It's the same run, with the same declarations, and each owner that it had given still stands.
pub spec fn Codebook.continues_run(self, earlier: Codebook) -> Bool {
  @run == earlier.run
    and @unit == earlier.unit
    and @owners.keeps_owners_from(@run, earlier.owners)
    and every group: Text { @declared_for(group) == earlier.declared_for(group) }
}

pub spec fn Codebook.adds_only_shifts(self, earlier: Codebook) -> Bool {
  @extends(earlier) and identical(self, Codebook {
    ..earlier,
    customer_groups: @customer_groups,
    unowned_shift: @unowned_shift,
  })
}

pub spec fn Codebook.declared_for(self, group: Str) -> Declarations {
  @groups.get(group)?.declared else Declarations {}
}

// No value of `earlier` has changed hands.
pub spec fn Codebook.keeps_owners(self, earlier: Codebook) -> Bool {
  @owners.keeps_settled_owners(@run, earlier.owners)
}

pub fn Codebook.begin_run(edit self, unit: ShiftUnit) {
  @earlier_runs.add(@run)
  @run = new_run_id()
  @unit = unit
}

// A run has to do this before it learns any value.
pub fn Codebook.reserve_older_numbers(edit self) {
  claim identical(self, Codebook { ..old self, groups: @groups })
  claim @continues_run(old self)

  for _, edit pairs in @groups { pairs.reserve_older_numbers() }
}

pub fn Codebook.has_seen(self, run: RunId) -> Bool { run == @run or @earlier_runs.has(run) }

spec fn Codebook.obeys(self, group: Str, declared: Declarations) -> Bool {
  pairs = @groups.get(group) else return true
  every original, stand_in in pairs.stand_ins { declared.tolerates_saved(original, stand_in) }
}

// Records all that a plan declares about a group. The messages quote nothing from the table.
pub fn Codebook.declare(edit self, group: Str, declared: Declarations) {
  claim succeeds
    == (declared.includes((old self).declared_for(group)) and (old self).obeys(group, declared))
  claim if succeeds { @declared_for(group) == declared }
  claim every other: Text {
    other == group or @declared_for(other) == (old self).declared_for(other)
  }

  edit pairs = @groups.get_or_insert_by(group, Substitutions.new)
  if not declared.includes(pairs.declared) {
    fail Refusal(
      "the plan drops a placeholder, a pattern or the check digits that an earlier plan declared "
        + "for the group {group}"
    )
  }

  if declared == pairs.declared { return }
  if not pairs.declare(declared) {
    fail Refusal(
      "the group {group} has saved values or stand-ins that don't fit what the plan now declares. "
        + "To declare it, start a new vault"
    )
  }
}

pub fn Codebook.is_placeholder(self, group: Str, cell: Str) -> Bool {
  claim result == @declared_for(group).placeholders.has(cell)

  @groups.get(group) is some(pairs) and pairs.declared.placeholders.has(cell)
}

// What a cell names, as an owner or as something owned. A placeholder names nothing.
pub fn Codebook.id_in(self, group: Str, cell: Str) -> Str {
  from cell
  claim result.is_empty() == (cell.is_empty() or @is_placeholder(group, cell))

  if @is_placeholder(group, cell) { "" } else { cell }
}

// A placeholder stands for itself.
pub fn Codebook.stand_in(self, group: Str, value: Str) -> Text? {
  claim if @is_placeholder(group, value) { result == value }

  pairs = try @groups.get(group)
  if pairs.declared.placeholders.has(value) { return value }
  pairs.stand_ins.get(value)
}

// Gives a value its stand-in, unless it has one.
pub fn Codebook.learn_value(edit self, group: Str, value: Str, style: Style) {
  claim if succeeds { @stand_in(group, value) is not none }
  claim identical(self, Codebook { ..old self, groups: @groups })
  claim every any_group: Text {
    @declared_for(any_group) == (old self).declared_for(any_group)
  }

  claim if (old self).stand_in(group, value) is none and @stand_in(group, value) is some(given) {
    shapes.looks_like(given, value, style) and @declared_for(group).allows(value, given)
  }

  edit pairs = @groups.get_or_insert_by(group, Substitutions.new)
  if pairs.declared.placeholders.has(value) { return }
  if pairs.stand_ins.get(value) is some(given) {
    // Whole shapes aren't compared, since -12 may have -04 from before signs (older_vaults.stet).
    if style is not :hex or alphabets_of(given, style) == alphabets_of(value, style) { return }
    fail Refusal(
      "the group {group} has given this value a stand-in that isn't hex. Give its columns one treatment"
    )
  }

  stand_in = invention.invent(value, style, pairs)
    else fail Refusal("the group {group} has no stand-in of this shape left")
  pairs.add(value, stand_in)
}

// Returns the shift for the dates of this customer, or of the customer who owns this value.
pub fn Codebook.shift(self, group: Str, value: Str) -> Shift? {
  claim result is none or any customer: Customer { @owners.belongs_to(group, value, customer) }

  customer = try @owners.customer_of(group, value)
  if customer.id.is_empty() { return @unowned_shift }
  (try @customer_groups.get(customer.group)).get(customer.id)
}

// An owner that has none of its own is a customer, and its group can't be given one from then on.
pub fn Codebook.learn_customer_group(edit self, group: Str, id: Str) {
  if id.is_empty() or @owners.is_owned(group) or @customer_groups.has(group) { return }
  @customer_groups[group] = Map()
}

// Gives a shift to the customer that this value leads to, or to nobody, unless they have one.
pub fn Codebook.learn_shift(edit self, group: Str, value: Str) {
  claim @owners.customer_of(group, value) is none or @shift(group, value) is not none
  claim @adds_only_shifts(old self)

  customer = @owners.customer_of(group, value) else return
  if customer.id.is_empty() {
    if @unowned_shift is none { @unowned_shift = dates.random_shift(@unit) }
  } else {
    edit customers = @customer_groups.get_or_insert(customer.group, Map())
    if not customers.has(customer.id) { customers[customer.id] = dates.random_shift(@unit) }
  }
}

pub fn Codebook.declare_owner(edit self, group: Str, owner_group: Str) {
  if @customer_groups.has(group) {
    fail Refusal("earlier sets shifted dates by the group {group}, so it can't have an owner now")
  }

  @owners.declare(group, owner_group)
}

pub fn Codebook.learn_owner(edit self, group: Str, value: Str, owner: Str, new_owners: NewOwners) {
  @owners.link(group, value, owner, @run, new_owners)
}
