// Applies the plan to a row. Learning from a row adds to the table, and converting one only reads
// it, so the table can be saved in between.
import ./codebook { Codebook }
import ./dates { DateFormat, DatedCell, Placeholders }
import ./owners { NewOwners }
import ./plan { Plan, Treatment }
import ./refusal { Refusal }
import ./ties { IdColumn, Ties }

pub data Column { name: Text, treatment: Treatment, ties: Ties }

// One file's columns, in order.
pub type Layout { pub readonly columns: List<Column> }

pub fn Layout.of(file: Str, names: [Text], plan: Plan) -> Layout {
  claim if succeeds {
    result.columns.size == names.size and every at, name in names {
      any rule in plan.rules {
        rule.covers(file, name) and rule.treatment == result.columns[at].treatment
      }
    }
  }

  claim if succeeds {
    every column in result.columns { ties.is_owner(column.owner(), column.treatment, names) }
  }

  treatments = plan.treatments(file, names)
  var columns = List<Column>()
  for at, found in ties.find_all(treatments, names) {
    columns.push(Column { name: names[at], treatment: treatments[at], ties: found })
  }

  Layout { columns }
}

fn Column.owner(self) -> read IdColumn? { @ties.owners.get(0) }

// Adds whatever the table needs to convert this row, apart from shifts that wait for owners.
pub fn Layout.learn(self, row: [Text], edit book: Codebook, new_owners: NewOwners) {
  require row.size == @columns.size
  claim book.extends(old book)

  // Each value has a stand-in and the owner that the row gives it, and earlier rows keep theirs.
  claim if succeeds {
    every at, column in @columns { column.is_learned(row[at], row, book) }
  }

  claim book.continues_run(old book)
  claim new_owners is :accept or book.keeps_owners(old book)

  // A value gets an owner, or a different one, only from a row that says so.
  claim @explains_new_owners(row, old book, book)

  for at, column in @columns {
    invariant book.extends(old book)
    invariant book.continues_run(old book)
    invariant new_owners is :accept or book.keeps_owners(old book)
    invariant every done in 0..at { @columns[done].is_learned(row[done], row, book) }
    invariant @explains_new_owners(row, old book, book)

    column.learn(row[at], row, edit book, new_owners) catch e { fail e.at("column {column.name}") }
  }
}

spec fn Layout.explains_new_owners(self, row: [Text], earlier: Codebook, later: Codebook) -> Bool {
  every group: Text {
    every value: Text {
      owner = later.owners.owner_of(group, value)
      owner == earlier.owners.owner_of(group, value) or any at, column in @columns {
        row.get(at) == value
          and not earlier.is_placeholder(group, value)
          and column.gives_owner(group, owner, row, earlier)
      }
    }
  }
}

// This column's cell is a value of `group`, and the row says that it belongs to `owner`.
spec fn Column.gives_owner(self, group: Str, owner: Text?, row: [Text], book: Codebook) -> Bool {
  @treatment is :replace(own_group, _, _)
    and own_group == group
    and @owner() is some(above)
    and row.get(above.at) is some(cell)
    and owner == book.id_in(above.group, cell)
}

spec fn Column.is_learned(self, cell: Str, row: [Text], book: Codebook) -> Bool {
  :replace(group, _, _) = @treatment else return true
  book.stand_in(group, cell) is not none
    and (@owner() is none
      or cell.is_empty()
      or book.is_placeholder(group, cell)
      or (@gives_owner(group, "", row, book) and book.owners.owner_of(group, cell) is not none)
      or (book.owners.owner_from(book.run, group, cell) is some(given)
        and @gives_owner(group, given, row, book)))
}

fn Column.learn(self, cell: Str, row: [Text], edit book: Codebook, new_owners: NewOwners) {
  claim book.extends(old book)
  claim book.continues_run(old book)
  claim new_owners is :accept or book.keeps_owners(old book)
  claim if succeeds { @is_learned(cell, row, book) }

  claim every group: Text {
    every value: Text {
      owner = book.owners.owner_of(group, value)
      owner == (old book).owners.owner_of(group, value)
        or (value == cell
          and not (old book).is_placeholder(group, value)
          and @gives_owner(group, owner, row, old book))
    }
  }

  match @treatment {
    :keep | :blank => {}
    :replace(group, style, _) => {
      book.learn_value(group, cell, style)
      if @owner() is some(owner) {
        book.learn_owner(group, book.id_in(group, cell), owner.id(row, book), new_owners)
      }
    }
    :shift(format, placeholders, _) => if @ties.waits_for_owners(book) {
      _ = read_date(cell, format, placeholders)
    } else {
      @learn_shift(cell, row, edit book)
    }
  }

  if @owner() is some(owner) { book.learn_customer_group(owner.group, owner.id(row, book)) }
}

// Returns none for a cell that stands for "no date".
fn read_date(cell: Str, format: DateFormat, placeholders: Placeholders) -> DatedCell? {
  if cell.is_empty() or placeholders.cells.has(cell) { return none }
  dated = format.read(cell) else fail Refusal(
    "expected a date as {format.name()} in the years 2 to 9998, or a declared placeholder"
  )

  // Moving it might give the shift away, and leaving it might show a real date.
  if placeholders.days.has(dated.date) {
    fail Refusal("this is a placeholder's day, written another way. Declare it as it's written")
  }

  dated
}

pub fn Layout.may_lack_shifts(self, book: Codebook) -> Bool {
  @columns.any(column => column.ties.waits_for_owners(book))
}

// Adds the shifts that the row's dates need. Fails unless the table says whose each date is.
pub fn Layout.learn_shifts(self, row: [Text], edit book: Codebook) {
  require row.size == @columns.size
  claim book.adds_only_shifts(old book)

  for at, column in @columns {
    column.learn_shift(row[at], row, edit book) catch e { fail e.at("column {column.name}") }
  }
}

// A shift can never be changed, so none is drawn until a date needs it.
fn Column.learn_shift(self, cell: Str, row: [Text], edit book: Codebook) {
  claim book.adds_only_shifts(old book)

  :shift(format, placeholders, _) = @treatment else return
  if read_date(cell, format, placeholders) is not none { @ties.learn_shift(row, edit book) }
}

pub fn Layout.convert(self, row: [Text], book: Codebook) -> List<Text> {
  require row.size == @columns.size
  claim if succeeds {
    result.size == row.size
      and every at, column in @columns { column.is_converted(row[at], result[at], row, book) }
  }

  var converted = List<Text>()
  for at, column in @columns {
    converted.push(column.convert(row[at], row, book) catch e { fail e.at("column {column.name}") })
  }

  converted
}

spec fn Column.is_converted(self, cell: Str, output: Str, row: [Text], book: Codebook) -> Bool {
  match @treatment {
    :keep => output == cell
    :blank => output == ""
    :replace(group, _, _) => book.stand_in(group, cell) == output
    :shift(format, placeholders, _) => if cell.is_empty() or placeholders.cells.has(cell) {
      output == cell
    } else {
      format.read(cell) is some(dated)
        and @owner() is not none
        and @ties.is_within(row)
        and @ties.leader(row, book) is some(leader)
        and leader.shift(row, book) is some(shift)
        and output == format.write_moved(dated, shift)
        and (book.unit is :day or dates.moved(dated.date, shift).weekday() == dated.date.weekday())
    }
  }
}

fn Column.convert(self, cell: Str, row: [Text], book: Codebook) -> Text {
  claim if succeeds { @is_converted(cell, result, row, book) }

  match @treatment {
    :keep => cell
    :blank => ""
    :replace(group, _, _) =>
      book.stand_in(group, cell) else fail Refusal("the file changed during the run")
    :shift(format, placeholders, _) => {
      dated = read_date(cell, format, placeholders) else return cell
      format.write_moved(dated, @ties.shift(row, book))
    }
  }
}

// A blanked cell is always null, or its quotes would show that it had a value.
pub fn Layout.nulls_after(self, nulls: [Bool]) -> List<Bool> {
  List.filled_by(nulls.size, at => nulls[at] or @columns[at].treatment is :blank)
}
