// Tests of the commands as a whole, on a simulated machine. Each rule's own are in end_to_end/.
import codec
import csv
import time
import zone
import server/scenarios { CommandResult, read_file, read_file_bytes, run_command, write_file }
import ./models/delivered
import ./models/example { expect_faithful }
import ./models/shop
import ./end_to_end/machine {
  converting, expect_as_modeled, files_in, january_files, keeping_weekdays, make_folder, refusal_of,
  refused, run_out_of_room, with_example,
}

test "init doesn't replace a vault" with scenarios {
  with_example(() => {
    expect run_command("init --vault vault") == refused("vault isn't empty")
  })
}

test "two months join each other, and only their files are delivered" with scenarios {
  with_example(() => {
    expect run_command(converting("january", "jan")) == CommandResult {
      stdout: "converted customers.csv\nconverted orders-01.csv\nconverted shipments-01.csv\n"
        + "delivered jan\n",
    }

    expect files_in("delivery") == january_files
    expect run_command(converting("february", "feb")).exit_code == 0
    expect_faithful([("january", "jan"), ("february", "feb")])
  })
}

test "dates stay the same distance apart, whichever months keep weekdays" with scenarios {
  (first, second) = each((true, false), (false, true))
  expect_as_modeled(shop.Model {}, [
    shop.Month {
      sales: [shop.Row { id: 1, owner: each(0, 1), day: 10, is_undated: each(false, true) }],
      parcels: [],
      keeps_weekdays: first,
    },
    shop.Month {
      sales: [shop.Row { id: 1, owner: each(0, 2), day: 10, is_undated: true }],
      parcels: [shop.Row { id: 1, owner: each(0, 1), day: 40 }],
      accepts_new_owners: true,
      keeps_weekdays: second,
    },
  ])
}

test "a mistake in the last file stops the run before anything is saved" with scenarios {
  (contents, message) = each(
    ("order,phone\n50017,555\n", ": the plan has no treatment for the column \"phone\""),
    ("order\n\"50017\n", ", line 2: a quote isn't closed"),
  )
  with_example(() => {
    table_before = read_file_bytes("vault/table")
    write_file("january/shipments-late.csv", contents)
    expect run_command(converting("january", "jan")) == refused("shipments-late.csv{message}")
    expect files_in("delivery") == [] and files_in("vault") == ["vault/table"]
    expect read_file_bytes("vault/table") == table_before
  })
}

test "each kind of failure has its exit code" with scenarios {
  with_example(() => {
    make_folder("empty")
    expect run_command(converting("empty", "jan")) == refused("empty has no files")
    expect run_command(converting("january", each("../jan", ".jan"))).exit_code == 2
    expect run_command(converting("march", "mar"))
      == CommandResult { exit_code: 3, stderr: "standin: \"march\": no such file or folder\n" }
  })
}

// The version before --keep-weekdays saved these, as it delivered `older_export` as jan. C-1's
// shift is 14 days, and nobody's is 163.
const older_table: [Str] = [
  "868f4f785206640764a6c86fec611fb0883aacc3b37d37811826606245627579657283bd32694b1882834412a71f",
  "36af6060e06443432d3143552d3240406443552d3243432d3140401f2af5488240450b2562456275796572624343",
  "2d310e18a3c4f25d70cec8d6c0c6dece49fa73899c63c5ea9564a60d410975e3891727b157",
]

const older_ledger: [Str] = [
  "8120ea62436a616e83771217320764c153e481abeda102df30f9ac45612e6373765820a1f76645af6d3877c21627",
  "f8dfc771003117e56361ce35dced674147bb4758cd82d970777e582089e4367c9b0851e1725ebfd8a4d4e56c07a7",
  "ff71be359a0ba2815ea81b73cff781abeda102df30f9ac45612e6373765820fef7ed37700d19acc0e840dbb1cc1c",
  "7f311a0eea070ad8d6d59b95f90cf973a11f2af5488240450b25c896c56d22a56b5f3702c2f8e09a152dc462289c",
  "df76b7f7139f6f011541c204",
]

const older_export = "id,day\nC-1,2026-01-05\n,2026-01-05\n"
const older_delivery = "id,day\nU-2,2026-01-19\n,2026-06-17\n"

fn write_hex(path: Str, lines: [Str]) {
  write_file(path, codec.from_hex(lines.join("")) else panic("that's hex"))
}

fn write_older_vault() {
  write_hex("vault/table", older_table)
  write_hex("vault/sets", older_ledger)
  write_file(
    "plan.csv",
    "file,column,treatment,group,owner\n*,id,identifier,buyer,\n*,day,date,,id\n",
  )
  write_file("jan/a.csv", older_export)
}

test "an older vault keeps the shifts that it has used" with scenarios {
  with_example(() => {
    write_older_vault()
    expect run_command(converting("jan", "again")).exit_code == 0
    expect delivered.text("again/a.csv") == older_delivery
  })
}

const weekday_plan = """
  file,column,treatment,group,owner,format,placeholders
  customers.csv,id,identifier,customer,,C-*,NULL
  customers.csv,born,date,,id,DD/MM/YYYY,
  orders.csv,id,identifier,order,customer,,
  orders.csv,customer,identifier,customer,,,
  orders.csv,placed,date,,customer,,
  shipments.csv,order,identifier,order,,,
  shipments.csv,arrived,date,,order,,9999-12-31
  """

const weekday_files: [(Str, Str)] = [
  ("plan.csv", weekday_plan),
  ("jan/customers.csv", "id,born\nC-1,29/02/1984\nC-2,31/12/1995\n"),
  (
    "jan/orders.csv",
    "id,customer,placed\n501,C-1,2026-01-05 09:30\n502,C-2,2026-01-30\n503,NULL,2026-01-13\n",
  ),
  ("jan/shipments.csv", "order,arrived\n501,2026-01-08\n502,9999-12-31\n503,2026-01-14\n"),
  ("feb/customers.csv", "id,born\nC-3,\n"),
  ("feb/orders.csv", "id,customer,placed\n504,C-1,2026-02-03\n505,C-3,2026-02-06\n"),
  ("feb/shipments.csv", "order,arrived\n502,2026-02-02\n"),
  ("ends/customers.csv", "id,born\nC-8,01/01/0002\nC-9,31/12/9998\n"),
  ("bad/orders.csv", "id,customer,placed\n506,C-1,2026-02-30\n"),
]

// The last column of a delivered file, with the day of the week in place of each date that moved.
fn delivered_weekdays(path: Str) -> List<Text> {
  real = csv.rows(read_file(path) else panic("the export has it"), ',')
  at = real[0].size - 1
  var cells = delivered.column(path, real[0][at])
  for line, edit cell in cells {
    if cell == real[line + 1][at] { continue }
    day = time.Date.from_day_number(example.day_of(cell))
    cell = zone.format("%a", day.start_of_day()) + cell.last_bytes(cell.size - 10)
  }

  cells
}

test "each date keeps its weekday, whether it's a customer's, an order's or nobody's"
    with scenarios {
  with_example(() => {
    for (path, contents) in weekday_files { write_file(path, contents) }
    converted = "converted customers.csv\nconverted orders.csv\nconverted shipments.csv\n"
    expect run_command(keeping_weekdays("jan", "jan"))
      == CommandResult { stdout: "{converted}delivered jan\n" }
    expect run_command(keeping_weekdays("jan", "jan"))
      == CommandResult { stdout: "already delivered jan\n" }
    expect delivered_weekdays("jan/customers.csv") == ["Wed", "Sun"]
    expect delivered_weekdays("jan/orders.csv") == ["Mon 09:30", "Fri", "Tue"]
    expect delivered_weekdays("jan/shipments.csv") == ["Thu", "9999-12-31", "Wed"]

    expect run_command("{keeping_weekdays("feb", "feb")} --accept-new-owners")
      == CommandResult { stdout: "{converted}delivered feb\n" }
    expect delivered_weekdays("feb/customers.csv") == [""]
    expect delivered_weekdays("feb/orders.csv") == ["Tue", "Fri"]
    expect delivered_weekdays("feb/shipments.csv") == ["Mon"]

    expect run_command(keeping_weekdays("ends", "ends"))
      == CommandResult { stdout: "converted customers.csv\ndelivered ends\n" }
    expect delivered_weekdays("ends/customers.csv") == ["Tue", "Thu"]
    expect refusal_of(keeping_weekdays("bad", "bad")).contains("column placed: expected a date")
  })
}

test "only convert takes --keep-weekdays" with scenarios {
  with_example(() => {
    result = run_command("{each("init --vault new", "status --vault vault")} --keep-weekdays")
    expect result.exit_code == 2
      and result.stdout == ""
      and result.stderr.contains("--keep-weekdays")
  })
}

const not_whole_weeks = "an earlier run has fixed this date's shift, and it isn't whole weeks. "
  + "Leave out --keep-weekdays, or start a new vault\n"

test "weekdays are refused only for a date whose saved shift isn't whole weeks" with scenarios {
  with_example(() => {
    write_older_vault()
    write_file("feb/a.csv", "id,day\nC-1,2026-02-02\nC-2,2026-02-03\n,2026-02-04\n")
    expect refusal_of(keeping_weekdays("feb", "feb") + each("", " --accept-new-owners"))
      == "standin: a.csv, line 4: column day: {not_whole_weeks}"

    write_file("feb/a.csv", "id,day\nC-1,2026-02-02\nC-2,2026-02-03\n,\n")
    expect run_command(keeping_weekdays("feb", "feb")).exit_code == 0
    expect delivered_weekdays("feb/a.csv") == ["Mon", "Tue", ""]
    expect delivered.column("feb/a.csv", "day")[0] == "2026-02-16"
  })
}

// An older `init` saved this, with a shift of 163 days for nobody's dates.
const older_new_table: [Str] = [
  "868f4f785206640764a6c86fec6081182660601fb0883aacc3b37d376018a3417900732313719efb4ca004019fe3",
  "7b30c4b61d489bdabe7f3bbc05878f873d",
]

test "an older vault that was never used keeps a guest's weekday" with scenarios {
  with_example(() => {
    write_hex("vault/table", older_new_table)
    for (path, contents) in weekday_files { write_file(path, contents) }
    expect run_command(keeping_weekdays("jan", "jan")).exit_code == 0
    expect delivered_weekdays("jan/orders.csv") == ["Mon 09:30", "Fri", "Tue"]
  })
}

test "a stopped run's files aren't delivered as if they kept their weekdays" with scenarios {
  with_example(() => {
    write_older_vault()
    write_file("jan/b.csv", "id\n" + "C-1\n".repeat(3000))
    run_out_of_room(converting("jan", "jan"))
    expect run_command(keeping_weekdays("jan", "jan")) == CommandResult {
      exit_code: 1,
      stderr: "standin: a.csv, line 3: column day: {not_whole_weeks}",
    }

    expect files_in("delivery") == []
    expect run_command(converting("jan", "jan")).exit_code == 0
  })
}

test "a set that was delivered without --keep-weekdays doesn't pass for one with it"
    with scenarios {
  with_example(() => {
    write_older_vault()
    write_file("delivery/jan/a.csv", older_delivery)
    expect run_command(converting("jan", "again")).exit_code == 0

    set = each("jan", "again")
    expect refusal_of(keeping_weekdays("jan", set))
      == "standin: the set {set} was delivered without --keep-weekdays\n"
    expect run_command(converting("jan", set))
      == CommandResult { stdout: "already delivered {set}\n" }
  })
}

test "a set that was begun with --keep-weekdays is resumed and repeated with it or without"
    with scenarios {
  with_example(() => {
    commands = [keeping_weekdays("january", "jan"), converting("january", "jan")]
    write_file("january/shipments-02.csv", "order\n" + "50017\n".repeat(2000))
    run_out_of_room(commands[0])
    expect run_command(commands[each(0, 1)]).stdout.starts_with("already converted customers.csv\n")
    for command in commands.reversed() {
      expect run_command(command) == CommandResult { stdout: "already delivered jan\n" }
    }
  })
}

test "keeping weekdays covers one run" with scenarios {
  with_example(() => {
    expect run_command(keeping_weekdays("january", "jan")).exit_code == 0
    write_file(
      "feb/customers.csv",
      "id,born\n" + List.filled_by(200, at => "C-{2000 + at},29/02/1984\n").join(""),
    )
    expect run_command(converting("feb", "feb")).exit_code == 0
    expect Set.of(delivered_weekdays("feb/customers.csv")).size == 7
  })
}

test "whatever fails as weekdays are kept, the same command finishes it" with scenarios {
  with_example(() => {
    _ = simulate(() => run_command(keeping_weekdays("january", "january")))
    for month in ["january", "february"] {
      expect run_command(keeping_weekdays(month, month)).exit_code == 0
    }

    expect_faithful([("january", "january"), ("february", "february")])
    expect delivered_weekdays("january/shipments-01.csv") == ["Thu", "9999-12-31"]
    expect delivered_weekdays("february/shipments-02.csv") == ["Mon", "Mon"]
  })
}

// An older version saved these, as it took the date below for nobody's. So C-1 has no shift.
const parted_table: [Str] = [
  "8800008f4f785206640764a6c86fecb2f202611fa08bf0c3ebe1b57681182664456f72646572821a512473486375",
  "73746f6d6572604670617263656c821a512473456f726465726243502d32820764b3b91f022765e95acdb5504066",
  "48637573746f6d657283bd32694b1882834412a71f36af6060e06243432d3143442d306243442d3043432d31456f",
  "7264657283bd32694b1882834412a71f36af6060e06240406240404670617263656c83bd32694b1882834412a71f",
  "36af6060e06243502d3243482d316243482d3143502d321f022765e95acdb5506248637573746f6d657260393301",
  "c0b2c58401efffdfd66f1fda58e121982fc68759fa3d7a75b26a973de39d8dca839c63",
]

const parted_ledger: [Str] = [
  "8120ea62436a616e84771217320764b2f2c153e481abeda102df30f9ac45612e63737658203f724497e9b1a4aab5",
  "ea33cd6299901e9cecb7be461729bee02d231b7ae463a582d970777e5820841acedee15c800f1847f30d618c6cb9",
  "49587f5cb5a55d1228559d686fbe8e6381abeda102df30f9ac45612e6373765820f6d1e9b641770a5efa95c30d74",
  "f06c17315ada3b2f6c1f1ff2d4165902e4adb11f022765e95acdb550c0b2c5aec847dd039b0eae33002ce8340568",
  "2ed7fdce5b0ff0042bcaf51378ea289d3d",
]

test "a set that an older version got wrong is made by today's rules once it's removed"
    with scenarios {
  with_example(() => {
    write_hex("vault/table", parted_table)
    write_hex("vault/sets", parted_ledger)
    write_file(
      "plan.csv",
      """
        file,column,treatment,group,owner
        *,customer,identifier,customer,
        *,order,identifier,order,customer
        *,parcel,identifier,parcel,order
        *,day,date,,parcel
        """,
    )
    write_file("jan/a.csv", "customer,order,parcel,day\nC-1,,P-2,2026-01-05\n")
    write_file("feb/a.csv", "customer,order,parcel,day\nC-1,501,P-1,2026-01-05\n")
    for set in ["jan", "feb"] {
      expect run_command(converting(set, set))
        == CommandResult { stdout: "converted a.csv\ndelivered {set}\n" }
    }

    expect delivered.column("jan/a.csv", "day") == delivered.column("feb/a.csv", "day")
  })
}

// An older version saved this under the pattern *7, when it replaced a zero that follows a space.
const padded_table: [Str] = [
  "8800008f4f785206640764a6c86fecb2f202611f06ed2ea46c62544581182660624474696c6c83bd32694b188283",
  "4412a71f36af60a102241ff461413740e06643203037432033374320313743203737432033314320303966432033",
  "3743203037432037374320313743203039432033311f48d1e8cd6ee5792160e0c0b2c5a65fd32a0e5483ca0869d5",
  "9627c3823113c9a84d3a33640622c7ad2b79370ec7",
]

test "an older vault keeps stand-ins that gained or lost a zero after a space" with scenarios {
  with_example(() => {
    write_hex("vault/table", padded_table)
    format = each("*7", "C-*|*7")
    write_file("plan.csv", "file,column,treatment,group,format\n*,id,identifier,till,{format}\n")
    write_file("jan/a.csv", "id\n 07\n 17\n 31\n")
    expect run_command(converting("jan", "jan")).exit_code == 0
    expect delivered.text("jan/a.csv") == "id\n 37\n 77\n 09\n"
  })
}
