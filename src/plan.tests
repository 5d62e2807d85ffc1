const header = "file,column,treatment,group,owner,format,placeholders"

fn plan_of(rows: Str) -> Plan { Plan.parse("{header}\n{rows}") }

fn refusal_of(text: Str) -> Text {
  _ = Plan.parse(text) catch e { return e.message }
  "accepted"
}

// Why this row for the column x is refused, after two good rows.
fn mistake_in(row: Str) -> Text {
  good_rows = "a.csv,id,identifier,customer,,,\na.csv,city,keep,,,,"
  refusal_of("{header}\n{good_rows}\n{row}").trim_prefix("a.csv, column x: ")
}

test "treatments follow the header's order, in any file that the pattern matches" {
  plan = plan_of("""
    orders-*.csv,customer,identifier,customer,,,
    orders-*.csv,id,hex,order,customer,,
    orders-*.csv,sent,date,,id,M/D/YYYY,NULL | 1/1/1900
    *,notes,blank,,,,
    """)
  format = DateFormat.named("M/D/YYYY") else panic("that's a format")
  expect plan.treatments("orders-02.csv", ["notes", "sent", "id"]) == [
    :blank,
    :shift(format, Placeholders.of(["NULL", "1/1/1900"], format), Owner {
      column: "id",
      group: "order",
    }),
    :replace("order", :hex, Owner { column: "customer", group: "customer" }),
  ]
}

test "a plan may come from a spreadsheet, and leave out the headings that it doesn't need" {
  plan = Plan.parse("\u{feff}file;column;treatment\r\na.csv; city ;keep\r\n")
  expect plan.treatments("a.csv", ["city"]) == [:keep]
}

test "a column needs exactly one treatment" {
  plan = plan_of("a.csv,city,keep,,,,\na.csv,name,keep,,,,\n*.csv,name,name,person,,,")
  expect plan.treatments("a.csv", ["city", "City"]) fails Refusal {
    message: "the plan has no treatment for the column \"City\"",
  }

  expect plan.treatments("b.csv", ["city"]) fails Refusal { .. }
  expect plan.treatments("a.csv", ["name"]) fails Refusal {
    message: "the plan has more than one treatment for the column \"name\"",
  }
}

test "a row that's incomplete or contradicts itself is refused" {
  expect mistake_in("a.csv,x,{each("", "Keep", "mask")},,,,").starts_with("the treatment has to be")
  expect mistake_in("a.csv,x,name,,,,") == "it needs a group"
  expect mistake_in("a.csv,x,keep,person,,,")
    == "only a name, an identifier, hex, luhn or iban has a group"
  expect mistake_in("a.csv,x,keep,,id,,") == "a column that's kept or blanked has no owner"
  expect mistake_in("a.csv,x,{each("keep", "blank")},,,{each("C-*,", ",NULL")}")
    == "a column that's kept or blanked has no format or placeholders"
  expect mistake_in("a.csv,x,date,,,,") == "a date needs an owner"
  expect mistake_in("a.csv,x,date,,id,DD/MM/YY,").starts_with("the format has to be")
  expect mistake_in("a.csv,x,date,,city,,").starts_with("its owner city has to be a column")
  expect mistake_in("a.csv,x,date,,x,,").starts_with("its owner x has to be a column")
  expect mistake_in("a.csv,x,date,,who,,").starts_with("its owner who has to be a column")
}

test "placeholders under a misspelled heading aren't dropped" {
  text =
    "file,column,treatment,group,owner,placeholder\n*,id,name,person,,\n*,born,date,,id,1900-01-01"
  expect Plan.parse(text) fails Refusal {
    message: "\"placeholder\" isn't a heading of a plan. Correct it, or add the missing headings: format, placeholders",
  }
}

test "no slip in a heading changes what a plan means" (letter: Ascii) {
  rows = "*,c,name,person,,,\n*,o,hex,order,c,,\n*,d,date,,o,YYYYMMDD,NULL"
  for at in 0..header.size {
    slipped = "{header.first_bytes(at)}{Char(letter)}{header.last_bytes(header.size - at - 1)}"
    parsed = Plan.parse("{slipped}\n{rows}") catch Refusal(_) { continue }
    expect parsed.rules == plan_of(rows).rules
  }
}

// Mostly what's hard to see in a spreadsheet's cell.
table Stray | text: Str {
  space     | " "
  tab       | "\t"
  line_feed | "\n"
  carriage  | "\r"
  form_feed | "\u{c}"
  no_break  | "\u{a0}"
  letter    | "s"
}

type Strays = List<Stray> where it.size <= 2

test "whatever befalls a heading, its column is read or the refusal names it" (
  before: Strays,
  after: Strays,
  is_erased: Bool,
) {
  rows = "*,c,name,person,,,\n*,o,hex,order,c,,\n*,d,date,,o,YYYYMMDD,NULL"
  for heading in header.split(',') {
    parts = before.map(stray => stray.text)
      + [if is_erased { "" } else { heading }]
      + after.map(stray => stray.text)
    text = header.replace(heading, "\"{parts.join("")}\"") + "\n{rows}"
    if is_erased or (before + after).any(stray => stray is not (:space | :tab)) {
      expect refusal_of(text).ends_with("the missing headings: {heading}")
    } else {
      expect Plan.parse(text).rules == plan_of(rows).rules
    }
  }
}

test "every missing heading is named" {
  expect refusal_of(",,treatment,group,owner,format\na.csv,city,keep,,,")
    == "column 1 has no heading. Correct it, or add the missing headings: file, column, placeholders"
}

test "a wholly empty column is allowed, and so is any column beside all seven" {
  text = each(
    "file,,column,treatment,\n*,,a,keep,",
    "file,column,treatment, \n*,a,keep, ",
    "file,column,treatment,group,owner,format,placeholders,\n*,a,keep,,,,,public",
    "file,column,treatment,group,owner,format,placeholders,\"owner\n\"\n*,a,keep,,,,,Ann",
  )
  expect Plan.parse(text).treatments("a.csv", ["a"]) == [:keep]
}

test "a plan that has every heading may have others, for remarks" {
  plan =
    Plan.parse("file,column,treatment,group,owner,format,placeholders,why\n*,a,keep,,,,,public")
  expect plan.treatments("a.csv", ["a"]) == [:keep]
}

test "a group has the placeholders of all its columns" {
  plan = plan_of("a,id,hex,buyer,,,NULL | \\N|\nb,buyer,name,buyer,,,0|NULL\nb,id,name,order,,,")
  expect plan.groups["buyer"].placeholders == ["NULL", "\\N", "0"]
  expect plan.groups["order"] == Declarations {}
}

test "a group has the patterns of all its columns, and a bad one is refused" {
  plan = plan_of("a,id,hex,buyer,,C-* | * x,\nb,buyer,name,buyer,,C-*|V*P,")
  expect plan.groups["buyer"].patterns == ["C-*", "* x", "V*P"].filter_map(Pattern.parse)
  expect mistake_in("a.csv,x,name,person,,{each("C-", " * ", "C-*|", "C-*|*-*", "YYYY-MM-DD")},")
    == "each pattern of its format needs exactly one *, and another character"
}

test "a group's columns all have the same check digits, or none" {
  treatments = ["luhn", "iban", "identifier"]
  (first, second) = (each(treatments), each(treatments))
  rows = "a,x,{first},card,,,\nb,x,{second},card,,,"
  if first == second {
    expect plan_of(rows).groups["card"].check == Check.from_name(first)
    expect plan_of(rows).treatments("b", ["x"]) == [:replace("card", :identifier, none)]
  } else {
    expect plan_of(rows) fails Refusal {
      message: "b, column x: if one column of the group card is luhn or iban, all need that treatment",
    }
  }
}
