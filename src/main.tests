// Tests of the commands as a whole, on a simulated machine. Each rule's own are in end_to_end/.
import server/scenarios { CommandResult, read_file_bytes, run_command, write_file }
import ./models/example { expect_faithful }
import ./end_to_end/machine {
  converting, files_in, january_files, make_folder, refused, with_example,
}

test "init doesn't replace a vault" with scenarios {
  with_example(() => {
    expect run_command("init --vault vault") == refused("vault isn't empty")
  })
}

test "two months join each other, and only their files are delivered" with scenarios {
  with_example(() => {
    expect run_command(converting("january", "jan")) == CommandResult {
      stdout: "converted customers.csv\nconverted orders-01.csv\nconverted shipments-01.csv\n"
        + "delivered jan\n",
    }

    expect files_in("delivery") == january_files
    expect run_command(converting("february", "feb")).exit_code == 0
    expect_faithful([("january", "jan"), ("february", "feb")])
  })
}

test "a mistake in the last file stops the run before anything is saved" with scenarios {
  (contents, message) = each(
    ("order,phone\n50017,555\n", ": the plan has no treatment for the column \"phone\""),
    ("order\n\"50017\n", ", line 2: a quote isn't closed"),
  )
  with_example(() => {
    table_before = read_file_bytes("vault/table")
    write_file("january/shipments-late.csv", contents)
    expect run_command(converting("january", "jan")) == refused("shipments-late.csv{message}")
    expect files_in("delivery") == [] and files_in("vault") == ["vault/table"]
    expect read_file_bytes("vault/table") == table_before
  })
}

test "each kind of failure has its exit code" with scenarios {
  with_example(() => {
    make_folder("empty")
    expect run_command(converting("empty", "jan")) == refused("empty has no files")
    expect run_command(converting("january", each("../jan", ".jan"))).exit_code == 2
    expect run_command(converting("march", "mar"))
      == CommandResult { exit_code: 3, stderr: "standin: \"march\": no such file or folder\n" }
  })
}

test "only convert takes --keep-weekdays" with scenarios {
  with_example(() => {
    result = run_command("{each("init --vault new", "status --vault vault")} --keep-weekdays")
    expect result.exit_code == 2
      and result.stdout == ""
      and result.stderr.contains("--keep-weekdays")
  })
}
