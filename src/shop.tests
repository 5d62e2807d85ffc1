// Monthly exports of a small shop, and a plain model of what has to be delivered from them. The
// model is written from NOTES.md, and calls none of the program's code.
import csv
import time
import server/scenarios { read_file, write_file }

// A parcel is two owners away from its customer, and its file is read before the orders' is.
pub const plan = """
  file,column,treatment,group,owner
  parcels.csv,id,hex,parcel,owner
  parcels.csv,owner,identifier,order,
  parcels.csv,date,date,,id
  sales.csv,id,identifier,order,owner
  sales.csv,owner,identifier,customer,
  sales.csv,date,date,,owner
  """

// There are few, so that rows often meet. An owner of 0 is an empty cell.
type Id = Int where 1 <= it <= 3
type OwnerId = Int where 0 <= it <= 3

pub data Row { id: Id, owner: OwnerId, day: u16 }
type Rows = List<Row> where it.size <= 3
pub data Month { sales: Rows, parcels: Rows }
pub type Months = List<Month> where it.size <= 5

fn Row.date(self) -> time.Date { time.Date.from_day_number(Int(@day)) }

fn cell_of(id: Int) -> Text {
  if id == 0 { "" } else { "{id}" }
}

fn file_of(rows: [Row]) -> Text {
  "id,owner,date\n" + rows.map(row => "{row.id},{cell_of(row.owner)},{row.date()}\n").join("")
}

pub fn Month.write(self, folder: Str) {
  write_file("{folder}/sales.csv", file_of(@sales))
  write_file("{folder}/parcels.csv", file_of(@parcels))
}

fn has_two_owners(rows: [Row]) -> Bool {
  rows.any(one => rows.any(other => one.id == other.id and one.owner != other.owner))
}

// Who owns what, and all that the sets have shown so far.
pub data Model {
  customer_of: Map<Int, Int> = Map.of_pairs([(0, 0)]),
  pairs: List<(Text, Int, Text)> = [],
  shifts: Map<Int, Int> = Map(),
}

// Returns whether the month has to be delivered, or else refused and forgotten.
pub fn Model.learn(edit self, month: Month) -> Bool {
  if has_two_owners(month.sales) or has_two_owners(month.parcels) { return false }
  var customer_of = @customer_of
  for sale in month.sales { customer_of[sale.id] = sale.owner }
  if not month.parcels.all(parcel => customer_of.has(parcel.owner)) { return false }
  @customer_of = customer_of
  true
}

pub fn Model.check_delivered(edit self, month: Month, set: Str) {
  for at, fake in delivered_rows("{set}/sales.csv", month.sales.size) {
    sale = month.sales[at]
    @check_value("order", sale.id, fake[0])
    @check_value("customer", sale.owner, fake[1])
    @check_date(sale.owner, sale.date(), fake[2])
  }

  for at, fake in delivered_rows("{set}/parcels.csv", month.parcels.size) {
    parcel = month.parcels[at]
    @check_value("parcel", parcel.id, fake[0])
    @check_value("order", parcel.owner, fake[1])
    @check_date(@customer_of[parcel.owner], parcel.date(), fake[2])
  }
}

fn delivered_rows(path: Str, count: Size) -> List<List<Text>> {
  rows = csv.rows(read_file("delivery/{path}") else panic("a file is missing"), ',')
  expect rows.size == count + 1 and rows[0] == ["id", "owner", "date"]
  rows[1..]
}

fn Model.check_value(edit self, group: Str, real: Int, fake: Str) {
  expect fake.size == cell_of(real).size and (real == 0 or fake != cell_of(real))
  for (other_group, other_real, other_fake) in @pairs {
    if other_group == group { expect (real == other_real) == (fake == other_fake) }
  }

  @pairs.push((group, real, fake))
}

fn Model.check_date(edit self, customer: Int, real: time.Date, fake: Str) {
  shift = time.days_between(real, time.Date.parse(fake) else panic("a date stays a date"))
  expect 1 <= shift.abs() <= 364 and @shifts.get_or_insert(customer, shift) == shift
}
