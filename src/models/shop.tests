// Monthly exports of a small shop, and a plain model of what has to be delivered from them. The
// model is written from NOTES.md, and calls none of the program's code.
import time
import server/scenarios { write_file }
import ./delivered
import ./oracle { Oracle, Run }

// A parcel is two owners away from its customer, and its file is read before the orders' is.
const plan = """
  file,column,treatment,group,owner,placeholders
  parcels.csv,id,hex,parcel,owner,n/a
  parcels.csv,owner,identifier,order,,NULL
  parcels.csv,date,date,,id,
  sales.csv,id,identifier,order,owner,
  sales.csv,owner,identifier,customer,,0
  sales.csv,date,date,,owner,
  """

// There are few, so that rows often meet. 0 is an empty cell, or its group's placeholder.
type Id = Int where 0 <= it <= 3

pub data Row { id: Id, owner: Id, day: u16, is_undated: Bool = false }
type Rows = List<Row> where it.size <= 3

pub data Month {
  sales: Rows,
  parcels: Rows,
  accepts_new_owners: Bool = false,
  has_placeholders: Bool = false,
  keeps_weekdays: Bool = false,
}

pub type Months = List<Month> where it.size <= 5

fn Row.date(self) -> time.Date { time.Date.from_day_number(Int(@day)) }

fn Row.date_cell(self) -> Text {
  if @is_undated { "" } else { "{@date()}" }
}

table placeholder_of(group: Str) -> Str {
  "parcel" => "n/a"
  "order"  => "NULL"
  else     => "0"
}

fn Month.cell_of(self, group: Str, id: Int) -> Text {
  if id != 0 { "{id}" } else if @has_placeholders { placeholder_of(group) } else { "" }
}

fn Month.file_of(self, rows: [Row], group: Str, above: Str) -> Text {
  "id,owner,date\n"
    + rows
      .map(row => "{@cell_of(group, row.id)},{@cell_of(above, row.owner)},{row.date_cell()}\n")
      .join("")
}

fn Month.write(self, folder: Str) {
  write_file("plan.csv", plan)
  write_file("{folder}/sales.csv", @file_of(@sales, "order", "customer"))
  write_file("{folder}/parcels.csv", @file_of(@parcels, "parcel", "order"))
}

fn Month.options(self) -> List<Text> {
  var options = List<Text>()
  if @accepts_new_owners { options.push("--accept-new-owners") }
  if @keeps_weekdays { options.push("--keep-weekdays") }
  options
}

fn has_two_owners(rows: [Row]) -> Bool {
  named = rows.filter(row => row.id != 0 and row.owner != 0)
  named.any(one => named.any(other => one.id == other.id and one.owner != other.owner))
}

// The last owner that any of these rows names for the id, or else 0.
fn owner_in(rows: [Row], id: Id) -> Id {
  rows.last_where(row => id != 0 and row.id == id and row.owner != 0)?.owner else 0
}

// A row names an owner for an id that earlier rows gave to someone else, or left as nobody's.
fn has_new_owner(rows: [Row], earlier: [Row]) -> Bool {
  named = rows.filter(row => row.id != 0 and row.owner != 0)
  named.any(
    row => earlier.any(seen => seen.id == row.id) and owner_in(earlier, row.id) != row.owner
  )
}

fn Row.owner_among(self, rows: [Row]) -> Id {
  if @owner != 0 { @owner } else { owner_in(rows, @id) }
}

// The rows of the months that were delivered, and all that their sets have shown.
pub data Model {
  sales: List<Row> = [],
  parcels: List<Row> = [],
  pairs: List<(Text, Text, Text)> = [],
  shifts: Map<Int, Int> = Map(),
}

// Returns whether the month has to be delivered, or else refused and forgotten.
fn Model.learn(edit self, month: Month) -> Bool {
  if has_two_owners(month.sales) or has_two_owners(month.parcels) { return false }
  changes_hands = has_new_owner(month.sales, @sales) or has_new_owner(month.parcels, @parcels)
  if changes_hands and not month.accepts_new_owners { return false }

  sales: List<Row> = @sales + month.sales
  parcels: List<Row> = @parcels + month.parcels
  for parcel in month.parcels {
    if parcel.is_undated { continue }
    order = parcel.owner_among(parcels)
    if order != 0 and not sales.any(sale => sale.id == order) { return false }
  }

  if month.keeps_weekdays {
    for sale in month.sales {
      if @loses_weekday(sale, sale.owner_among(sales)) { return false }
    }

    for parcel in month.parcels {
      if @loses_weekday(parcel, owner_in(sales, parcel.owner_among(parcels))) { return false }
    }
  }

  @sales = sales
  @parcels = parcels
  true
}

// An earlier set has shown this customer's dates on other days of the week.
fn Model.loses_weekday(self, row: Row, customer: Int) -> Bool {
  not row.is_undated and @shifts.get(customer) is some(shift) and shift % 7 != 0
}

pub Model is Oracle {
  fn prepare(edit self, month: Month, set: Str) -> Run {
    month.write(set)
    Run { options: month.options(), outcome: if @learn(month) { :delivered } else { :refused([]) } }
  }

  fn check_delivered(edit self, month: Month, set: Str) {
    for at, fake in checked_rows("{set}/sales.csv", month.sales.size) {
      sale = month.sales[at]
      @check_value(month, "order", sale.id, fake[0])
      @check_value(month, "customer", sale.owner, fake[1])
      @check_date(month, sale.owner_among(@sales), sale, fake[2])
    }

    for at, fake in checked_rows("{set}/parcels.csv", month.parcels.size) {
      parcel = month.parcels[at]
      @check_value(month, "parcel", parcel.id, fake[0])
      @check_value(month, "order", parcel.owner, fake[1])
      @check_date(month, owner_in(@sales, parcel.owner_among(@parcels)), parcel, fake[2])
    }
  }
}

fn checked_rows(path: Str, count: Size) -> List<List<Text>> {
  rows = delivered.rows(path)
  expect rows.size == count + 1 and rows[0] == ["id", "owner", "date"]
  rows[1..]
}

fn Model.check_value(edit self, month: Month, group: Str, real: Int, fake: Str) {
  cell = month.cell_of(group, real)
  expect fake.size == cell.size and (real == 0) == (fake == cell)
  for (other_group, other_cell, other_fake) in @pairs {
    if other_group == group { expect (cell == other_cell) == (fake == other_fake) }
  }

  @pairs.push((group, cell, fake))
}

fn Model.check_date(edit self, month: Month, customer: Int, row: Row, fake: Str) {
  expect fake.is_empty() == row.is_undated
  if row.is_undated { return }

  moved = time.Date.parse(fake) else panic("a date stays a date")
  if month.keeps_weekdays { expect moved.weekday() == row.date().weekday() }
  shift = time.days_between(row.date(), moved)
  expect 1 <= shift.abs() <= 364 and @shifts.get_or_insert(customer, shift) == shift
}
