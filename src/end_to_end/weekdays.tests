// Rule 12 of NOTES.md: --keep-weekdays, and the saved shifts that stand in its way.
import csv
import time
import zone
import server/scenarios { CommandResult, read_file, run_command, write_file }
import ../older_vaults
import ../models/delivered
import ../models/example { expect_faithful }
import ../models/shop
import ./machine {
  converting, expect_as_modeled, files_in, keeping_weekdays, refusal_of, run_out_of_room,
  with_example,
}

const weekday_plan = """
  file,column,treatment,group,owner,format,placeholders
  customers.csv,id,identifier,customer,,C-*,NULL
  customers.csv,born,date,,id,DD/MM/YYYY,
  orders.csv,id,identifier,order,customer,,
  orders.csv,customer,identifier,customer,,,
  orders.csv,placed,date,,customer,,
  shipments.csv,order,identifier,order,,,
  shipments.csv,arrived,date,,order,,9999-12-31
  """

const weekday_files: [(Str, Str)] = [
  ("plan.csv", weekday_plan),
  ("jan/customers.csv", "id,born\nC-1,29/02/1984\nC-2,31/12/1995\n"),
  (
    "jan/orders.csv",
    "id,customer,placed\n501,C-1,2026-01-05 09:30\n502,C-2,2026-01-30\n503,NULL,2026-01-13\n",
  ),
  ("jan/shipments.csv", "order,arrived\n501,2026-01-08\n502,9999-12-31\n503,2026-01-14\n"),
  ("feb/customers.csv", "id,born\nC-3,\n"),
  ("feb/orders.csv", "id,customer,placed\n504,C-1,2026-02-03\n505,C-3,2026-02-06\n"),
  ("feb/shipments.csv", "order,arrived\n502,2026-02-02\n"),
  ("ends/customers.csv", "id,born\nC-8,01/01/0002\nC-9,31/12/9998\n"),
  ("bad/orders.csv", "id,customer,placed\n506,C-1,2026-02-30\n"),
]

const not_whole_weeks = "an earlier run has fixed this date's shift, and it isn't whole weeks. "
  + "Leave out --keep-weekdays, or start a new vault\n"

fn write_vault_before_weekdays() {
  write_file("vault/table", older_vaults.table_before_weekdays)
  write_file("vault/sets", older_vaults.ledger_before_weekdays)
  write_file(
    "plan.csv",
    "file,column,treatment,group,owner\n*,id,identifier,buyer,\n*,day,date,,id\n",
  )
  write_file("jan/a.csv", older_vaults.export_before_weekdays)
}

// The last column of a delivered file, with the day of the week in place of each date that moved.
fn delivered_weekdays(path: Str) -> List<Text> {
  real = csv.rows(read_file(path) else panic("the export has it"), ',')
  at = real[0].size - 1
  var cells = delivered.column(path, real[0][at])
  for line, edit cell in cells {
    if cell == real[line + 1][at] { continue }
    day = time.Date.from_day_number(example.day_of(cell))
    cell = zone.format("%a", day.start_of_day()) + cell.last_bytes(cell.size - 10)
  }

  cells
}

test "each date keeps its weekday, whether it's a customer's, an order's or nobody's"
    with scenarios {
  with_example(() => {
    for (path, contents) in weekday_files { write_file(path, contents) }
    converted = "converted customers.csv\nconverted orders.csv\nconverted shipments.csv\n"
    expect run_command(keeping_weekdays("jan", "jan"))
      == CommandResult { stdout: "{converted}delivered jan\n" }
    expect run_command(keeping_weekdays("jan", "jan"))
      == CommandResult { stdout: "already delivered jan\n" }
    expect delivered_weekdays("jan/customers.csv") == ["Wed", "Sun"]
    expect delivered_weekdays("jan/orders.csv") == ["Mon 09:30", "Fri", "Tue"]
    expect delivered_weekdays("jan/shipments.csv") == ["Thu", "9999-12-31", "Wed"]

    expect run_command("{keeping_weekdays("feb", "feb")} --accept-new-owners")
      == CommandResult { stdout: "{converted}delivered feb\n" }
    expect delivered_weekdays("feb/customers.csv") == [""]
    expect delivered_weekdays("feb/orders.csv") == ["Tue", "Fri"]
    expect delivered_weekdays("feb/shipments.csv") == ["Mon"]

    expect run_command(keeping_weekdays("ends", "ends"))
      == CommandResult { stdout: "converted customers.csv\ndelivered ends\n" }
    expect delivered_weekdays("ends/customers.csv") == ["Tue", "Thu"]
    expect refusal_of(keeping_weekdays("bad", "bad")).contains("column placed: expected a date")
  })
}

test "keeping weekdays covers one run" with scenarios {
  with_example(() => {
    expect run_command(keeping_weekdays("january", "jan")).exit_code == 0
    write_file(
      "feb/customers.csv",
      "id,born\n" + List.filled_by(200, at => "C-{2000 + at},29/02/1984\n").join(""),
    )
    expect run_command(converting("feb", "feb")).exit_code == 0
    expect Set.of(delivered_weekdays("feb/customers.csv")).size == 7
  })
}

test "dates stay the same distance apart, whichever months keep weekdays" with scenarios {
  (first, second) = each((true, false), (false, true))
  expect_as_modeled(shop.Model {}, [
    shop.Month {
      sales: [shop.Row { id: 1, owner: each(0, 1), day: 10, is_undated: each(false, true) }],
      parcels: [],
      keeps_weekdays: first,
    },
    shop.Month {
      sales: [shop.Row { id: 1, owner: each(0, 2), day: 10, is_undated: true }],
      parcels: [shop.Row { id: 1, owner: each(0, 1), day: 40 }],
      accepts_new_owners: true,
      keeps_weekdays: second,
    },
  ])
}

test "whatever fails as weekdays are kept, the same command finishes it" with scenarios {
  with_example(() => {
    _ = simulate(() => run_command(keeping_weekdays("january", "january")))
    for month in ["january", "february"] {
      expect run_command(keeping_weekdays(month, month)).exit_code == 0
    }

    expect_faithful([("january", "january"), ("february", "february")])
    expect delivered_weekdays("january/shipments-01.csv") == ["Thu", "9999-12-31"]
    expect delivered_weekdays("february/shipments-02.csv") == ["Mon", "Mon"]
  })
}

test "a set that was begun with --keep-weekdays is resumed and repeated with it or without"
    with scenarios {
  with_example(() => {
    commands = [keeping_weekdays("january", "jan"), converting("january", "jan")]
    write_file("january/shipments-02.csv", "order\n" + "50017\n".repeat(2000))
    run_out_of_room(commands[0])
    expect run_command(commands[each(0, 1)]).stdout.starts_with("already converted customers.csv\n")
    for command in commands.reversed() {
      expect run_command(command) == CommandResult { stdout: "already delivered jan\n" }
    }
  })
}

test "a stopped run's files aren't delivered as if they kept their weekdays" with scenarios {
  with_example(() => {
    write_vault_before_weekdays()
    write_file("jan/b.csv", "id\n" + "C-1\n".repeat(3000))
    run_out_of_room(converting("jan", "jan"))
    expect run_command(keeping_weekdays("jan", "jan")) == CommandResult {
      exit_code: 1,
      stderr: "standin: a.csv, line 3: column day: {not_whole_weeks}",
    }

    expect files_in("delivery") == []
    expect run_command(converting("jan", "jan")).exit_code == 0
  })
}

test "a set that was delivered without --keep-weekdays doesn't pass for one with it"
    with scenarios {
  with_example(() => {
    write_vault_before_weekdays()
    write_file("delivery/jan/a.csv", older_vaults.delivery_before_weekdays)
    expect run_command(converting("jan", "again")).exit_code == 0

    set = each("jan", "again")
    expect refusal_of(keeping_weekdays("jan", set))
      == "standin: the set {set} was delivered without --keep-weekdays\n"
    expect run_command(converting("jan", set))
      == CommandResult { stdout: "already delivered {set}\n" }
  })
}

test "weekdays are refused only for a date whose saved shift isn't whole weeks" with scenarios {
  with_example(() => {
    write_vault_before_weekdays()
    write_file("feb/a.csv", "id,day\nC-1,2026-02-02\nC-2,2026-02-03\n,2026-02-04\n")
    expect refusal_of(keeping_weekdays("feb", "feb") + each("", " --accept-new-owners"))
      == "standin: a.csv, line 4: column day: {not_whole_weeks}"

    write_file("feb/a.csv", "id,day\nC-1,2026-02-02\nC-2,2026-02-03\n,\n")
    expect run_command(keeping_weekdays("feb", "feb")).exit_code == 0
    expect delivered_weekdays("feb/a.csv") == ["Mon", "Tue", ""]
    expect delivered.column("feb/a.csv", "day")[0] == "2026-02-16"
  })
}

test "an older vault keeps the shifts that it has used" with scenarios {
  with_example(() => {
    write_vault_before_weekdays()
    expect run_command(converting("jan", "again")).exit_code == 0
    expect delivered.text("again/a.csv") == older_vaults.delivery_before_weekdays
  })
}

test "an older vault that was never used keeps a guest's weekday" with scenarios {
  with_example(() => {
    write_file("vault/table", older_vaults.unused_table_before_weekdays)
    for (path, contents) in weekday_files { write_file(path, contents) }
    expect run_command(keeping_weekdays("jan", "jan")).exit_code == 0
    expect delivered_weekdays("jan/orders.csv") == ["Mon 09:30", "Fri", "Tue"]
  })
}
