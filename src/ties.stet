// Which cells of a row say whose a value or a date is, and so which shift a date gets.
import ./codebook { Codebook }
import ./dates { Shift }
import ./owners { Customer }
import ./plan { Treatment }
import ./refusal { Refusal }

// A replaced column, whose cell may name a customer, or something that a customer owns.
pub data IdColumn { at: Size, group: Text }

// The columns of its file that one column is tied to.
pub data Ties {
  // The column that the plan gives as its owner, that column's own owner, and so on upwards.
  owners: List<IdColumn>,

  // For a date, the last of its owners, and every replaced column whose owners end there too.
  // Their cells count only if no owner decides.
  clues: List<IdColumn>,
}

// Returns the ties of each column in a header.
pub fn find_all(treatments: [Treatment], names: [Text]) -> List<Ties> {
  require treatments.size == names.size
  claim if succeeds {
    result.size == names.size
      and every at, found in result { is_owner(found.owners.get(0), treatments[at], names) }
  }

  direct_owners = treatments.map(treatment => find_owner(treatment, names))
  chains = List.filled_by(names.size, at => follow_owners(at, direct_owners))
  tops: List<Size> = List.filled_by(names.size, at => chains[at].last()?.at else at)
  List.filled_by(names.size, at => Ties {
    owners: chains[at],
    clues: find_clues(at, treatments, tops),
  })
}

// It's the header's one column that the treatment names as its owner, or none if it names none.
pub spec fn is_owner(found: IdColumn?, treatment: Treatment, names: [Text]) -> Bool {
  owner = treatment.owner() else return found is none
  found is some(column)
    and column.group == owner.group
    and names.get(column.at) == owner.column
    and names.count(name => name == owner.column) <= 1
}

fn find_owner(treatment: Treatment, names: [Text]) -> IdColumn? {
  claim if succeeds { is_owner(result, treatment, names) }

  owner = try treatment.owner()
  if names.count(name => name == owner.column) > 1 {
    fail Refusal("the owner column \"{owner.column}\" is there more than once")
  }

  at = names.find(owner.column) else fail Refusal("the owner column \"{owner.column}\" is missing")
  IdColumn { at, group: owner.group }
}

// A circle is only cut short here. `Owners.declare` refuses it.
fn follow_owners(start: Size, direct_owners: [IdColumn?]) -> List<IdColumn> {
  require start < direct_owners.size

  // Each step leads to the next owner, and it only ends when there's none.
  claim result.get(0) == direct_owners[start]
  claim every step in 1..min(result.size + 1, direct_owners.size) {
    direct_owners.get(result[step - 1].at) is some(above) and result.get(step) == above
  }

  var chain = List<IdColumn>(), next = direct_owners[start]
  for count in 0..direct_owners.size {
    invariant chain.size == count
      and direct_owners.get(chain.last()?.at else start) is some(above)
      and next == above

    owner = next else break
    next = direct_owners[owner.at]
    chain.push(owner)
  }

  chain
}

fn find_clues(date_at: Size, treatments: [Treatment], tops: [Size]) -> List<IdColumn> {
  if treatments[date_at] is not :shift(_, _, _) { return [] }
  var clues = List<IdColumn>()
  for at, treatment in treatments {
    if treatment is :replace(group, _, _) and tops[at] == tops[date_at] {
      clues.push(IdColumn { at, group })
    }
  }

  clues
}

// Whose a date is may depend on a later row, or on another file.
pub fn Ties.waits_for_owners(self, book: Codebook) -> Bool {
  @clues.any(clue => book.owners.is_owned(clue.group))
}

// Draws the shift for this row's date, unless it has one. Fails if `shift` would.
pub fn Ties.learn_shift(self, row: [Text], edit book: Codebook) {
  leader = @leader(row, book) else fail disagreement()
  book.learn_shift(leader.group, leader.id(row, book))
  _ = leader.checked_shift(row, book)
}

pub fn Ties.shift(self, row: [Text], book: Codebook) -> Shift {
  leader = @leader(row, book) else fail disagreement()
  leader.checked_shift(row, book)
}

// Returns the column whose cell a date moves with, or none if the clues disagree.
pub fn Ties.leader(self, row: [Text], book: Codebook) -> read IdColumn? {
  from self
  require not @owners.is_empty(), @is_within(row)
  claim if result is some(leader) { @owners.has(leader) or @clues.has(leader) }

  // A date follows the nearest of its owners that isn't nobody's.
  claim every at, owner in @owners {
    owner.is_nobodys(row, book)
      or result == owner
      or any nearer in 0..at { not @owners[nearer].is_nobodys(row, book) }
  }

  // It's never nobody's while one of them leads to a customer.
  claim every owner in @owners {
    if owner.customer(row, book) is some(customer) and not customer.id.is_empty() {
      result is some(leader) and leader.customer(row, book)?.id != ""
    }
  }

  // The clues count only if no owner decides, and then none of them is contradicted.
  spec is_left_to_clues = @owners[0].id(row, book).is_empty()
    and every owner in @owners { owner.is_nobodys(row, book) }
  claim is_left_to_clues or (result is some(leader) and @owners.has(leader))
  claim if is_left_to_clues and result is some(leader) {
    every clue in @clues {
      clue.id(row, book).is_empty() or clue.agrees_with(leader, row, book)
    }
  }

  claim result is not none or any one in @clues {
    any other in @clues {
      not one.id(row, book).is_empty()
        and not other.id(row, book).is_empty()
        and not one.agrees_with(other, row, book)
    }
  }

  if @owners.first_where(owner => not owner.is_nobodys(row, book)) is some(owner) { return owner }
  if not @owners[0].id(row, book).is_empty() { return @owners[0] }

  first = @clues.first_where(clue => not clue.is_nobodys(row, book)) else return @owners[0]

  // Shifts aren't compared, since two customers may have the same one.
  customer = first.customer(row, book)
  for clue in @clues {
    if not clue.id(row, book).is_empty() and clue.customer(row, book) != customer { return none }
  }

  first
}

pub fn Ties.is_within(self, row: [Text]) -> Bool {
  @owners.all(owner => owner.at < row.size) and @clues.all(clue => clue.at < row.size)
}

fn disagreement() -> Refusal {
  Refusal(
    "its owner's cell names nobody, and the row's other cells disagree about whose date this is"
  )
}

fn IdColumn.checked_shift(self, row: [Text], book: Codebook) -> Shift {
  claim succeeds == (@shift(row, book) is some(days) and (book.unit is :day or days % 7 == 0))

  shift = @shift(row, book) else fail Refusal("no export so far says whose {@group} this is")

  // Any other shift would change this date's distance from its owner's dates in earlier sets.
  if not book.unit.divides(shift) {
    fail Refusal(
      "an earlier run has fixed this date's shift, and it isn't whole weeks. "
        + "Leave out --keep-weekdays, or start a new vault"
    )
  }

  shift
}

pub fn IdColumn.id(self, row: [Text], book: Codebook) -> Str {
  from row

  book.id_in(@group, row[@at])
}

// Returns none if no export so far says whose the cell is.
fn IdColumn.customer(self, row: [Text], book: Codebook) -> Customer? {
  book.owners.customer_of(@group, @id(row, book))
}

// The cell is empty, or is known to lead to nobody.
fn IdColumn.is_nobodys(self, row: [Text], book: Codebook) -> Bool {
  @customer(row, book) is some(customer) and customer.id.is_empty()
}

spec fn IdColumn.agrees_with(self, other: IdColumn, row: [Text], book: Codebook) -> Bool {
  @customer(row, book) == other.customer(row, book)
    or (@is_nobodys(row, book) and other.is_nobodys(row, book))
}

pub fn IdColumn.shift(self, row: [Text], book: Codebook) -> Shift? {
  book.shift(@group, @id(row, book))
}
