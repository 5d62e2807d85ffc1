import time
import ./declarations { Declarations }
import ./models/tied_row

const orders_plan = """
  file,column,treatment,group,owner,placeholders
  *,id,identifier,order,customer,
  *,order,identifier,order,,
  *,customer,identifier,customer,,
  *,address,name,address,customer,
  *,placed,date,,customer,
  *,due,date,,id,
  *,sent,date,,order,NULL|9999-12-31|1900-01-01
  *,total,keep,,,
  *,note,blank,,,
  """

fn layout_of(names: [Text]) -> Layout { Layout.of("orders.csv", names, Plan.parse(orders_plan)) }

fn learn_and_convert(names: [Text], row: [Text], edit book: Codebook) -> List<Text> {
  book.declare_owner("order", "customer")
  layout = layout_of(names)
  layout.learn(row, edit book, :refuse)
  layout.learn_shifts(row, edit book)
  layout.convert(row, book)
}

fn day(text: Str) -> Int {
  (time.Date.parse(text) else panic("that's a date")).day_number()
}

test "each column gets its treatment, and dates in two files keep their interval" {
  var book = Codebook.new()
  order = learn_and_convert(
    ["id", "customer", "placed", "total", "note"],
    ["A-1", "77", "2026-02-27", "9.50", "ring Ann"],
    edit book,
  )
  shipment = learn_and_convert(["sent", "order"], ["2026-03-02", "A-1"], edit book)

  expect order[0] != "A-1" and order[0] == shipment[1] and order[1] != "77"
  expect order[2] != "2026-02-27" and day(shipment[0]) - day(order[2]) == 3
  expect order[3..] == ["9.50", ""]
}

test "an empty date and a declared placeholder stay as they are" {
  var book = Codebook.new()
  cell = each("", "NULL", "9999-12-31")
  expect learn_and_convert(["sent", "order"], [cell, ""], edit book) == [cell, ""]
}

test "a placeholder isn't moved when the export writes it with a time" {
  var book = Codebook.new()
  expect learn_and_convert(
    ["sent", "order"],
    ["1900-01-01 00:00:00", ""],
    edit book,
  ) fails Refusal {
    message: "column sent: this is a placeholder's day, written another way. Declare it as it's written",
  }
}

test "a placeholder's day is never moved, however either is written" (number: u16) {
  date = time.Date.from_day_number(Int(number))
  short = "{date.month}/{date.day}/{date.year}"
  padded = "{date.month.zero_pad(2)}/{date.day.zero_pad(2)}/{date.year}"
  declared = each(short, padded, "{padded} 00:00", "{date}")
  cell = each(short, padded) + each("", " 00:00", "T00:00:00.000Z", " 12:00 AM")
  format = DateFormat.named("M/D/YYYY") else panic("that's a format")
  placeholders = Placeholders.of(["NULL", declared], format)

  if cell == declared {
    expect read_date(cell, format, placeholders) is none
  } else {
    expect read_date(cell, format, placeholders) fails Refusal { .. }
  }

  expect read_date("12/31/1969", format, placeholders) is not none
}

test "a date with no customer still moves" {
  var book = Codebook.new()
  converted = learn_and_convert(["placed", "customer"], ["2026-02-27", ""], edit book)
  expect day(converted[0]) != day("2026-02-27")
}

test "a cell that isn't a date is refused before anything is saved" {
  var book = Codebook.new()
  message =
    "column placed: expected a date as YYYY-MM-DD in the years 2 to 9998, or a declared placeholder"
  expect layout_of(["placed", "customer"])
    .learn([each("soon", "9999-12-31"), "77"], edit book, :refuse) fails Refusal { message }
}

test "a date isn't shifted by a guess" {
  var book = Codebook.new()
  expect learn_and_convert(["sent", "order"], ["2026-03-02", "A-1"], edit book) fails Refusal {
    message: "column sent: no export so far says whose order this is",
  }

  expect layout_of(["placed"]) fails Refusal { message: "the owner column \"customer\" is missing" }
}

test "an order's dates stay with its customer when a later export leaves the customer out" {
  var book = Codebook.new()
  names: List<Text> = ["id", "customer", "placed"]
  placed = learn_and_convert(names, ["A-1", "77", "2026-02-27"], edit book)[2]

  book.begin_run(:day)
  expect learn_and_convert(names, ["A-1", "", "2026-02-27"], edit book)[2] == placed
  expect learn_and_convert(["sent", "order"], ["2026-02-27", "A-1"], edit book)[0] == placed
}

test "a date moves with the row's customer when its order has no number yet" {
  var book = Codebook.new()
  order = learn_and_convert(
    ["id", "customer", "placed", "due"],
    ["", "77", "2026-02-27", "2026-03-02"],
    edit book,
  )
  expect day(order[3]) - day(order[2]) == 3
}

test "a guest's order that shares a customer's address is refused, unless it owns the date" {
  var book = Codebook.new()
  book.declare_owner("address", "customer")
  names: List<Text> = ["address", "id", "customer"]
  _ = learn_and_convert(names + ["placed"], ["1 Mill Lane", "A-1", "77", "2026-02-27"], edit book)
  guests: List<Text> = ["1 Mill Lane", "A-2", "", "2026-02-27"]
  expect learn_and_convert(names + ["placed"], guests, edit book) fails Refusal { .. }

  due = learn_and_convert(names + ["due"], guests, edit book)[3]
  expect learn_and_convert(["sent", "order"], ["2026-02-27", "A-2"], edit book)[0] == due
}

test "two customers disagree even if they have the same shift" {
  var book = Codebook.new(), by_shift = Map<dates.Shift, List<Text>>()
  for id in 0..729 {
    book.learn_shift("customer", "{id}")
    shift = book.shift("customer", "{id}") else panic("it was learned")
    by_shift.get_or_insert(shift, []).push("{id}")
  }

  twins = by_shift.values().filter(ids => ids.size > 1)[0]
  book.declare_owner("address", "customer")
  names: List<Text> = ["address", "id", "customer", "placed"]
  _ = learn_and_convert(names, ["1 Mill Lane", "", twins[0], ""], edit book)
  _ = learn_and_convert(names, ["", "A-1", twins[1], ""], edit book)
  row: List<Text> = ["1 Mill Lane", "A-1", "", "2026-02-27"]
  expect learn_and_convert(names, row, edit book) fails Refusal { .. }
}

test "a placeholder is no clue to whose a date is" {
  var book = Codebook.new()
  book.declare_owner("address", "customer")
  book.declare("order", Declarations { placeholders: ["NULL"] })
  book.declare("address", Declarations { placeholders: ["77"] })
  order = learn_and_convert(
    ["address", "id", "customer", "placed", "due"],
    ["77", "NULL", "77", "2026-02-27", "2026-03-02"],
    edit book,
  )
  expect order[..2] == ["77", "NULL"] and order[2] != "77"
  expect day(order[4]) - day(order[3]) == 3
  expect day(order[3]) - day("2026-02-27") == book.shift("customer", "77")
}

test "only a date draws a shift, and only for the one whose date it is" {
  var book = Codebook.new()
  names: List<Text> = ["id", "customer", "due"]
  _ = learn_and_convert(names, ["A-1", "77", ""], edit book)
  _ = learn_and_convert(["sent", "order"], ["9999-12-31", each("A-1", "")], edit book)
  _ = learn_and_convert(names, [each("A-2", ""), "78", "2026-02-27"], edit book)

  expect book.shift("customer", "78") is not none
  expect book.shift("customer", "77") is none and book.shift("customer", "") is none
}

test "whatever a row names, its date moves with the customer that a plain model says" {
  owner = each(tied_row.Group.all)
  ids = tied_row.Id.all
  row = tied_row.Row { ids: [each(ids), each(ids), each(ids), each(ids)] }
  if row.gives_a_second_owner() { return }

  names = tied_row.Group.all.map(group => "{group}") + ["day"]
  layout = Layout.of("a.csv", names, Plan.parse(tied_row.plan_with_date_of(owner)))
  var book = Codebook.new()
  for group in tied_row.Group.all {
    if group is not :customer { book.declare_owner(group.name, group.owner) }
  }

  for id in [tied_row.Id.anns, tied_row.Id.bobs] {
    layout.learn([id.cell, id.cell, id.cell, id.cell, ""], edit book, :refuse)
  }

  cells = row.cells() + ["2026-01-05"]
  layout.learn(cells, edit book, :refuse)
  customer = row.customer_of_date(owner) else {
    expect layout.learn_shifts(cells, edit book) fails Refusal { .. }
    return
  }

  layout.learn_shifts(cells, edit book)
  expect day(layout.convert(cells, book)[4]) - day(cells[4])
    == book.shift("customer", customer.cell)
  for id in ids {
    expect (book.shift("customer", id.cell) is not none) == (id == customer)
  }
}

fn format_names() -> List<Text> {
  padded: List<Text> = ["YYYY-MM-DD", "DD-MM-YYYY", "MM-DD-YYYY"]
  dashed: List<Text> = padded + ["YYYY-M-D", "D-M-YYYY", "M-D-YYYY"]
  ["-", "/", "."].flat_map(separator => dashed.map(name => name.replace("-", separator)))
    + padded.map(name => name.replace("-", ""))
}

fn written(date: time.Date, format_name: Str) -> Text {
  format_name
    .replace("YYYY", date.year.zero_pad(4))
    .replace("MM", date.month.zero_pad(2))
    .replace("DD", date.day.zero_pad(2))
    .replace("M", "{date.month}")
    .replace("D", "{date.day}")
}

type FormatAt = Int where 0 <= it < 21

test "in any two formats, just the days that a placeholder may mean are refused" (
  number: u16,
  column_at: FormatAt,
  has_time: Bool,
) {
  date = time.Date.from_day_number(Int(number))
  swapped = time.Date.of(date.year, date.day, date.month) else date
  names = format_names()
  format = DateFormat.named(names[column_at]) else panic("that's a format")
  for name in names {
    declared = written(date, name) + if has_time { " 00:00:00" } else { "" }
    rules = "*,id,name,person,,,\n*,born,date,,id,{format.name()},NULL|{declared}"
    parsed = Plan.parse("file,column,treatment,group,owner,format,placeholders\n{rules}")
    layout = Layout.of("a.csv", ["id", "born"], parsed)
    var book = Codebook.new()
    for tried in [date, swapped, time.Date.from_day_number(Int(number) + 1)] {
      is_meant = if format.read(declared) is some(own) {
        own.date == tried
      } else {
        names.any(other => written(tried, other) == written(date, name))
      }

      cell = written(tried, format.name())
      if is_meant and cell != declared {
        expect layout.learn(["", cell], edit book, :refuse) fails Refusal { .. }
      } else {
        layout.learn(["", cell], edit book, :refuse)
        expect (layout.convert(["", cell], book)[1] == cell) == (cell == declared)
      }
    }
  }
}
