// Applies the plan to a row. Learning from a row adds to the table, and converting one only reads
// it, so the table can be saved in between.
import ./codebook { Codebook }
import ./dates { DateFormat, DatedCell, Placeholders, Shift }
import ./owners { Customer, NewOwners }
import ./plan { Owner, Plan, Treatment }
import ./refusal { Refusal }

pub data Column {
  name: Text,
  treatment: Treatment,
  owner_at: Size?,    // the position of the column that the treatment names as its owner
  chain: List<Clue>,  // that column, its own owner, and so on upwards
  clues: List<Clue>,  // for a date, every column whose owners end where its own do
}

// A column whose cell may say whose a date is.
pub data Clue { at: Size, group: Text }

// One file's columns, in order.
pub type Layout { pub readonly columns: List<Column> }

pub fn Layout.of(file: Str, names: [Text], declared: Plan) -> Layout {
  claim if succeeds {
    result.columns.size == names.size and every at, name in names {
      any rule in declared.rules {
        rule.covers(file, name) and rule.treatment == result.columns[at].treatment
      }
    }
  }

  claim if succeeds {
    every column in result.columns { is_owner_at(column.owner_at, column.treatment, names) }
  }

  claim if succeeds {
    every column in result.columns { is_owner(column.chain.get(0), column.treatment, names) }
  }

  treatments = declared.treatments(file, names)
  chains = treatments.map(treatment => find_chain(treatment, treatments, names))
  tops: List<Size> = List.filled_by(names.size, at => chains[at].last()?.at else at)
  var columns = List<Column>()
  for at, treatment in treatments {
    owner_at = find_owner(treatment, names)
    columns.push(Column {
      name: names[at],
      treatment,
      owner_at,
      chain: chains[at],
      clues: find_clues(at, treatments, tops),
    })
  }

  Layout { columns }
}

spec fn is_owner_at(position: Size?, treatment: Treatment, names: [Text]) -> Bool {
  owner = treatment.owner() else return true
  position is some(at)
    and names.get(at) == owner.column
    and names.count(name => name == owner.column) <= 1
}

spec fn is_owner(found: Clue?, treatment: Treatment, names: [Text]) -> Bool {
  owner = treatment.owner() else return found is none
  clue = found else return not names.has(owner.column)
  names.get(clue.at) == owner.column and clue.group == owner.group
}

fn find_owner(treatment: Treatment, names: [Text]) -> Size? {
  owner = try treatment.owner()
  if names.count(name => name == owner.column) > 1 {
    fail Refusal("the owner column \"{owner.column}\" is there more than once")
  }

  names.find(owner.column) else fail Refusal("the owner column \"{owner.column}\" is missing")
}

// Follows a column's owners as far as the header goes. A circle is refused by `Owners.declare`.
fn find_chain(start: Treatment, treatments: [Treatment], names: [Text]) -> List<Clue> {
  require treatments.size == names.size

  // Each step leads to the next owner, and it only ends when there's none.
  claim every step in 0..min(result.size + 1, names.size) {
    is_owner(result.get(step), treatment_before(step, result, start, treatments), names)
  }

  var chain = List<Clue>(), next = start.owner()
  for count in 0..names.size {
    invariant chain.size == count
      and next == treatment_before(count, chain, start, treatments).owner()

    owner = next else break
    at = names.find(owner.column) else break
    chain.push(Clue { at, group: owner.group })
    next = treatments[at].owner()
  }

  chain
}

spec fn treatment_before(
  step: Int,
  chain: [Clue],
  start: Treatment,
  treatments: [Treatment],
) -> Treatment {
  if chain.get(step - 1) is some(clue) and treatments.get(clue.at) is some(found) {
    found
  } else {
    start
  }
}

fn find_clues(date_at: Size, treatments: [Treatment], tops: [Size]) -> List<Clue> {
  if treatments[date_at] is not :shift(_, _, _) { return [] }
  var clues = List<Clue>()
  for at, treatment in treatments {
    if treatment is :replace(group, _, _) and tops[at] == tops[date_at] {
      clues.push(Clue { at, group })
    }
  }

  clues
}

fn Column.owner_id(self, owner: Owner, row: [Text], book: Codebook) -> Str {
  from row

  at = @owner_at else panic("a treatment with an owner has the owner's position")
  book.id_in(owner.group, row[at])
}

// Adds whatever the table needs to convert this row, apart from shifts that wait for owners.
pub fn Layout.learn(self, row: [Text], edit book: Codebook, new_owners: NewOwners) {
  require row.size == @columns.size
  claim book.extends(old book)

  // Each value has a stand-in and the owner that the row gives it, and earlier rows keep theirs.
  claim if succeeds {
    every at, column in @columns { column.is_learned(row[at], row, book) }
  }

  claim book.continues_run(old book)
  claim new_owners is :accept or book.keeps_owners(old book)

  // A value gets an owner, or a different one, only from a row that says so.
  claim @explains_new_owners(row, old book, book)

  for at, column in @columns {
    invariant book.extends(old book)
    invariant book.continues_run(old book)
    invariant new_owners is :accept or book.keeps_owners(old book)
    invariant every done in 0..at { @columns[done].is_learned(row[done], row, book) }
    invariant @explains_new_owners(row, old book, book)

    column.learn(row[at], row, edit book, new_owners) catch e { fail e.at("column {column.name}") }
  }
}

spec fn Layout.explains_new_owners(self, row: [Text], earlier: Codebook, later: Codebook) -> Bool {
  every group: Text {
    every value: Text {
      owner = later.owners.owner_of(group, value)
      owner == earlier.owners.owner_of(group, value) or any at, column in @columns {
        row.get(at) == value
          and not earlier.is_placeholder(group, value)
          and column.gives_owner(group, owner, row, earlier)
      }
    }
  }
}

// This column's cell is a value of `group`, and the row says that it belongs to `owner`.
spec fn Column.gives_owner(self, group: Str, owner: Text?, row: [Text], book: Codebook) -> Bool {
  @treatment is :replace(own_group, _, some(above))
    and own_group == group
    and @owner_at is some(at)
    and row.get(at) is some(cell)
    and owner == book.id_in(above.group, cell)
}

spec fn Column.is_learned(self, cell: Str, row: [Text], book: Codebook) -> Bool {
  :replace(group, _, owner) = @treatment else return true
  book.stand_in(group, cell) is not none
    and (owner is none
      or cell.is_empty()
      or book.is_placeholder(group, cell)
      or (@gives_owner(group, "", row, book) and book.owners.owner_of(group, cell) is not none)
      or (book.owners.owner_from(book.run, group, cell) is some(given)
        and @gives_owner(group, given, row, book)))
}

fn Column.learn(self, cell: Str, row: [Text], edit book: Codebook, new_owners: NewOwners) {
  claim book.extends(old book)
  claim book.continues_run(old book)
  claim new_owners is :accept or book.keeps_owners(old book)
  claim if succeeds { @is_learned(cell, row, book) }

  claim every group: Text {
    every value: Text {
      owner = book.owners.owner_of(group, value)
      owner == (old book).owners.owner_of(group, value)
        or (value == cell
          and not (old book).is_placeholder(group, value)
          and @gives_owner(group, owner, row, old book))
    }
  }

  match @treatment {
    :keep | :blank => {}
    :replace(group, style, owner) => {
      book.learn_value(group, cell, style)
      if owner is some(above) {
        book.learn_owner(group, book.id_in(group, cell), @owner_id(above, row, book), new_owners)
      }
    }
    :shift(format, placeholders, _) => if @waits_for_owners(book) {
      _ = read_date(cell, format, placeholders)
    } else {
      @learn_shift(cell, row, edit book)
    }
  }

  if @treatment.owner() is some(owner) {
    book.learn_customer_group(owner.group, @owner_id(owner, row, book))
  }
}

// Returns none for a cell that stands for "no date".
fn read_date(cell: Str, format: DateFormat, placeholders: Placeholders) -> DatedCell? {
  if cell.is_empty() or placeholders.cells.has(cell) { return none }
  dated = format.read(cell) else fail Refusal(
    "expected a date as {format.name()} in the years 2 to 9998, or a declared placeholder"
  )

  // Moving it might give the shift away, and leaving it might show a real date.
  if placeholders.days.has(dated.date) {
    fail Refusal("this is a placeholder's day, written another way. Declare it as it's written")
  }

  dated
}

// Whose date this is may depend on a later row, or on another file.
fn Column.waits_for_owners(self, book: Codebook) -> Bool {
  @clues.any(clue => book.owners.is_owned(clue.group))
}

pub fn Layout.may_lack_shifts(self, book: Codebook) -> Bool {
  @columns.any(column => column.waits_for_owners(book))
}

// Adds the shifts that the row's dates need. Fails unless the table says whose each date is.
pub fn Layout.learn_shifts(self, row: [Text], edit book: Codebook) {
  require row.size == @columns.size
  claim book.adds_only_shifts(old book)

  for at, column in @columns {
    column.learn_shift(row[at], row, edit book) catch e { fail e.at("column {column.name}") }
  }
}

// A shift can never be changed, so none is drawn until a date needs it.
fn Column.learn_shift(self, cell: Str, row: [Text], edit book: Codebook) {
  claim book.adds_only_shifts(old book)

  :shift(format, placeholders, _) = @treatment else return
  if read_date(cell, format, placeholders) is none { return }

  leader = @leader(row, book) else fail disagreement()
  book.learn_shift(leader.group, leader.id(row, book))
  _ = leader.checked_shift(row, book)
}

pub fn Layout.convert(self, row: [Text], book: Codebook) -> List<Text> {
  require row.size == @columns.size
  claim if succeeds {
    result.size == row.size
      and every at, column in @columns { column.is_converted(row[at], result[at], row, book) }
  }

  var converted = List<Text>()
  for at, column in @columns {
    converted.push(column.convert(row[at], row, book) catch e { fail e.at("column {column.name}") })
  }

  converted
}

spec fn Column.is_converted(self, cell: Str, output: Str, row: [Text], book: Codebook) -> Bool {
  match @treatment {
    :keep => output == cell
    :blank => output == ""
    :replace(group, _, _) => book.stand_in(group, cell) == output
    :shift(format, placeholders, _) => if cell.is_empty() or placeholders.cells.has(cell) {
      output == cell
    } else {
      format.read(cell) is some(dated)
        and @has_clues_in(row)
        and @leader(row, book) is some(leader)
        and leader.shift(row, book) is some(shift)
        and output == format.write_moved(dated, shift)
        and (book.unit is :day or dates.moved(dated.date, shift).weekday() == dated.date.weekday())
    }
  }
}

fn Column.convert(self, cell: Str, row: [Text], book: Codebook) -> Text {
  claim if succeeds { @is_converted(cell, result, row, book) }

  match @treatment {
    :keep => cell
    :blank => ""
    :replace(group, _, _) =>
      book.stand_in(group, cell) else fail Refusal("the file changed during the run")
    :shift(format, placeholders, _) => {
      dated = read_date(cell, format, placeholders) else return cell
      leader = @leader(row, book) else fail disagreement()
      format.write_moved(dated, leader.checked_shift(row, book))
    }
  }
}

// Returns the column whose cell this column's date moves with, or none if the cells disagree.
fn Column.leader(self, row: [Text], book: Codebook) -> read Clue? {
  from self
  require @has_clues_in(row)
  claim if result is some(leader) { @chain.has(leader) or @clues.has(leader) }

  // A date follows the nearest of its owners that isn't nobody's.
  claim every at, owner in @chain {
    owner.is_nobodys(row, book)
      or result == owner
      or any nearer in 0..at { not @chain[nearer].is_nobodys(row, book) }
  }

  // It's never nobody's while one of them leads to a customer.
  claim every owner in @chain {
    if owner.customer(row, book) is some(customer) and not customer.id.is_empty() {
      result is some(leader) and leader.customer(row, book)?.id != ""
    }
  }

  // The other cells count only if no owner decides, and then none of them is contradicted.
  spec is_left_to_clues = @chain[0].id(row, book).is_empty()
    and every owner in @chain { owner.is_nobodys(row, book) }
  claim is_left_to_clues or (result is some(leader) and @chain.has(leader))
  claim if is_left_to_clues and result is some(leader) {
    every clue in @clues {
      clue.id(row, book).is_empty() or clue.agrees_with(leader, row, book)
    }
  }

  claim result is not none or any one in @clues {
    any other in @clues {
      not one.id(row, book).is_empty()
        and not other.id(row, book).is_empty()
        and not one.agrees_with(other, row, book)
    }
  }

  if @chain.first_where(owner => not owner.is_nobodys(row, book)) is some(owner) { return owner }
  if not @chain[0].id(row, book).is_empty() { return @chain[0] }

  first = @clues.first_where(clue => not clue.is_nobodys(row, book)) else return @chain[0]

  // Shifts aren't compared, since two customers may have the same one.
  customer = first.customer(row, book)
  for clue in @clues {
    if not clue.id(row, book).is_empty() and clue.customer(row, book) != customer { return none }
  }

  first
}

fn Column.has_clues_in(self, row: [Text]) -> Bool {
  not @chain.is_empty()
    and @chain.all(clue => clue.at < row.size)
    and @clues.all(clue => clue.at < row.size)
}

fn disagreement() -> Refusal {
  Refusal(
    "its owner's cell names nobody, and the row's other cells disagree about whose date this is"
  )
}

fn Clue.checked_shift(self, row: [Text], book: Codebook) -> Shift {
  claim succeeds == (@shift(row, book) is some(days) and (book.unit is :day or days % 7 == 0))

  shift = @shift(row, book) else fail Refusal("no export so far says whose {@group} this is")

  // Any other shift would change this date's distance from its owner's dates in earlier sets.
  if not book.unit.divides(shift) {
    fail Refusal(
      "an earlier run has fixed this date's shift, and it isn't whole weeks. "
        + "Leave out --keep-weekdays, or start a new vault"
    )
  }

  shift
}

fn Clue.id(self, row: [Text], book: Codebook) -> Str {
  from row

  book.id_in(@group, row[@at])
}

// Returns none if no export so far says whose the cell is.
fn Clue.customer(self, row: [Text], book: Codebook) -> Customer? {
  book.owners.customer_of(@group, @id(row, book))
}

// The cell is empty, or is known to lead to nobody.
fn Clue.is_nobodys(self, row: [Text], book: Codebook) -> Bool {
  @customer(row, book) is some(customer) and customer.id.is_empty()
}

spec fn Clue.agrees_with(self, other: Clue, row: [Text], book: Codebook) -> Bool {
  @customer(row, book) == other.customer(row, book)
    or (@is_nobodys(row, book) and other.is_nobodys(row, book))
}

fn Clue.shift(self, row: [Text], book: Codebook) -> Shift? { book.shift(@group, @id(row, book)) }

// A blanked cell is always null, or its quotes would show that it had a value.
pub fn Layout.nulls_after(self, nulls: [Bool]) -> List<Bool> {
  List.filled_by(nulls.size, at => nulls[at] or @columns[at].treatment is :blank)
}
