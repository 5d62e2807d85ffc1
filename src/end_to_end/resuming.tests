// Rule 6 of NOTES.md: what a run keeps of a set that was stopped, or is already delivered.
import server/scenarios { CommandResult, read_file, read_file_bytes, run_command, write_file }
import ../models/delivered
import ../models/example { expect_faithful }
import ./machine {
  converting, example_plan, files_in, finished_files, january_files, make_folder, refusal_of,
  refused, run_out_of_room, with_example,
}

// Runs January's conversion on a disk that has no room for its last file.
fn interrupt_january() {
  write_file("january/shipments-02.csv", "order\n" + "50017\n".repeat(2000))
  run_out_of_room(converting("january", "jan"))
}

test "a run carries on after the files that were finished" with scenarios {
  with_example(() => {
    interrupt_january()
    expect run_command("status --vault vault").stdout == "jan: unfinished, 4 files\n"
    expect run_command(converting("january", "jan")).stdout.lines() == [
      "already converted customers.csv",
      "already converted orders-01.csv",
      "already converted shipments-01.csv",
      "converted shipments-02.csv",
      "delivered jan",
    ]
    expect run_command("status --vault vault").stdout == "jan: delivered, 4 files\n"
    expect_faithful([("january", "jan")])
  })
}

test "a refused run leaves a stopped set's files as they are" with scenarios {
  with_example(() => {
    interrupt_january()
    plan_before = example_plan()
    write_file("plan.csv", plan_before.replace("order,customer,", "order,,"))
    expect refusal_of(converting("february", "feb")).contains("has to give that owner")

    write_file("plan.csv", plan_before)
    expect run_command(converting("january", "jan")).stdout.starts_with("already converted")
    expect_faithful([("january", "jan")])
  })
}

test "nothing is carried over once the plan or a file has been corrected" with scenarios {
  (path, right, wrong) =
    each(("plan.csv", "notes,blank", "notes,keep"), ("january/orders-01.csv", "19.90", "91.90"))
  with_example(() => {
    corrected = read_file(path) else panic("the example has this file")
    write_file(path, corrected.replace(right, wrong))
    interrupt_january()
    write_file(path, corrected)
    expect not run_command(converting("january", "jan")).stdout.contains("already")
    expect_faithful([("january", "jan")])
  })
}

test "a stray file among the staged ones stops the delivery" with scenarios {
  with_example(() => {
    interrupt_january()
    write_file("{files_in("vault/staging")[0]}.table", "secret")
    expect run_command(converting("january", "jan")).stderr.contains("something else has changed")
    expect files_in("delivery") == []
  })
}

test "the table isn't delivered under a staged file's name" with scenarios {
  with_example(() => {
    interrupt_january()
    secret = read_file_bytes("vault/table") else panic("the run saved it")
    write_file(files_in("vault/staging")[0], secret)
    expect run_command(converting("january", "jan")).exit_code == 0
    expect read_file_bytes(january_files[0]) != secret
    expect_faithful([("january", "jan")])
  })
}

test "no damage to a staged file is delivered" (position: u16, is_cut: Bool) with scenarios {
  with_example(() => {
    interrupt_january()
    written = finished_files()
    path = files_in("vault/staging")[Int(position) % 3]
    var contents = read_file_bytes(path) else panic("it was listed")
    at = Int(position) / 3 % contents.size
    if is_cut { contents.truncate(at) } else { contents[at] ^= 1 }
    write_file(path, contents)

    expect run_command(converting("january", "jan")).exit_code == 0
    for name, whole in written { expect delivered.text("jan/{name}") == whole }
  })
}

test "a half-written file that a killed run left isn't delivered" with scenarios {
  with_example(() => {
    interrupt_january()
    (folder, _) = files_in("vault/staging")[0].cut_last('/')
    write_file("{folder}/.partial-tree-of-orders", "id,cus")
    expect run_command(converting("january", "jan")).exit_code == 0
    expect files_in("delivery") == january_files + ["delivery/jan/shipments-02.csv"]
  })
}

test "someone else's folder isn't taken for a stopped set" with scenarios {
  with_example(() => {
    interrupt_january()
    make_folder("delivery/jan")
    expect run_command(converting("january", "jan"))
      == refused("delivery/jan already holds something else. Remove it, or use another --set")
    expect run_command("status --vault vault").stdout == "jan: unfinished, 4 files\n"
  })
}

test "a finished run can be repeated, and gives the same files" with scenarios {
  with_example(() => {
    command = converting("january", "jan")
    expect run_command(command).exit_code == 0
    expect run_command(command) == CommandResult { stdout: "already delivered jan\n" }
    expect run_command(converting("january", "again")).exit_code == 0
    for path in january_files {
      expect read_file(path.replace("jan", "again")) == read_file(path)
    }

    write_file(january_files[0], "a developer's edit")
    expect run_command(command).stderr.contains("already holds something else")
  })
}
