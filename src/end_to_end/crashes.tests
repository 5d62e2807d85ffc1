// Rules 1, 5 and 6 of NOTES.md, under kills, power cuts, a failing disk and a second run.
import server/scenarios {
  check_all_or_nothing, check_concurrent, power_loss, read_file_bytes, run_command, write_file,
}
import ../models/delivered
import ../models/example { expect_faithful }
import ./machine { converting, files_in, finished_files, january_files, refused, with_example }

test "whatever fails, a set is whole or absent, and its substitutions were saved" with scenarios {
  with_example(() => {
    result = simulate(() => run_command(converting("january", "jan")))
    expect files_in("delivery") == january_files
      or (files_in("delivery") == [] and result.exit_code != 0)

    // A set with another name takes nothing from the stopped run except the table.
    written = finished_files()
    power_loss()
    if result.exit_code == 0 { expect files_in("delivery") == january_files }
    expect run_command(converting("january", "again")).exit_code == 0
    for name, contents in written { expect delivered.text("again/{name}") == contents }
  })
}

test "whatever fails, running it again delivers a set that joins the next" with scenarios {
  with_example(() => {
    _ = simulate(() => run_command(converting("january", "jan")))
    expect run_command(converting("january", "jan")).exit_code == 0
    power_loss()
    expect files_in("delivery") == january_files
    expect run_command(converting("february", "feb")).exit_code == 0
    expect_faithful([("january", "jan"), ("february", "feb")])
    expect files_in("vault") == ["vault/sets", "vault/table"]
  })
}

test "whatever fails in a later month, it still joins the earlier one" with scenarios {
  with_example(() => {
    expect run_command(converting("january", "jan")).exit_code == 0
    _ = simulate(() => run_command(converting("february", "feb")))
    expect run_command(converting("february", "feb")).exit_code == 0
    expect_faithful([("january", "jan"), ("february", "feb")])
  })
}

test "whatever fails, init makes a whole vault or can be run again" with scenarios {
  with_example(() => check_all_or_nothing("init --vault new", reads: ["status --vault new"]))
}

test "two runs at once act as if one came after the other" with scenarios {
  second =
    each(converting("january", "jan"), converting("january", "other"), "status --vault vault")
  with_example(
    () => check_concurrent(
      converting("january", "jan"),
      second,
      reads: ["status --vault vault"],
      busy: ["another run is using"],
    )
  )
}

test "a table that has lost a delivered set's substitutions is refused" with scenarios {
  with_example(() => {
    backup = read_file_bytes("vault/table") else panic("init saved a table")
    expect run_command(converting("january", "jan")).exit_code == 0
    write_file("vault/table", backup)
    expect run_command(converting("february", "feb"))
      == refused("vault/table is older than the set jan, or isn't this vault's")
  })
}
