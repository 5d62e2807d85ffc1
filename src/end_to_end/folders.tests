// Rules 6 and 7 of NOTES.md: which folders a run may use, and what may enter the delivery folder.
import server/scenarios { CommandResult, run_command, write_file }
import ./machine {
  converting, files_in, january_files, make_folder, make_link, refused, with_example,
}

test "a vault inside the delivery folder is refused, however it's named" with scenarios {
  with_example(() => {
    make_link("/here", "/tmp/shared")
    folder = each(".", "vault", "delivery/..", "/tmp/shared", "vault/out")
    expect run_command("convert january --plan plan.csv --vault vault --delivery {folder} --set a")
      == refused("the vault and delivery folders can't be inside one another")
  })
}

// The limits in package.stet refuse this first, since anyone who can write there could move the
// link.
test "a delivery folder can't be named by a link inside itself" with scenarios {
  with_example(() => {
    make_link(".", "shared")
    expect run_command("convert january --plan plan.csv --vault vault --delivery shared --set a")
      == CommandResult { exit_code: 3, stderr: "standin: \"shared\": access is denied\n" }
  })
}

test "real or unfinished files can't be in the delivery folder" with scenarios {
  with_example(() => {
    expect run_command(converting("delivery/raw", "jan"))
      == refused("the export and delivery folders can't be inside one another")
    expect run_command("{converting("january", "jan")} --staging delivery/tmp")
      == refused("the staging and delivery folders can't be inside one another")
  })
}

test "an export can't bring the table in by a link" with scenarios {
  with_example(() => {
    make_link("../vault/table", "january/orders-02.csv")
    expect run_command(converting("january", "jan"))
      == refused("orders-02.csv isn't a regular file")
  })
}

test "a half-saved file in the export is refused by its name" with scenarios {
  with_example(() => {
    write_file("plan.csv", "file,column,treatment\n*,total,keep\n")
    write_file("march/.partial-tree-of-orders", "total\n1\n")
    expect run_command(converting("march", "mar"))
      == refused(".partial-tree-of-orders is still being written")
  })
}

test "a delivery folder on another disk needs a staging folder beside it" with scenarios {
  with_example(() => {
    make_folder("/tmp/delivery")
    command = "convert january --plan plan.csv --vault vault --delivery /tmp/delivery --set jan"
    expect run_command(command).stderr.ends_with("Name a folder beside it with --staging\n")
    expect run_command("{command} --staging /tmp/staging").exit_code == 0
    expect files_in("/tmp") == january_files.map(path => "/tmp/{path}")
  })
}

test "a delivered set is never replaced" with scenarios {
  with_example(() => {
    expect run_command(converting("january", "jan")).exit_code == 0
    expect run_command(converting("february", "jan"))
      == refused("delivery/jan already holds something else. Remove it, or use another --set")
    expect files_in("delivery") == january_files
  })
}
