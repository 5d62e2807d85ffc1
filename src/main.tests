// Tests of the commands as a whole, on a simulated machine. Each rule's own are in end_to_end/.
import csv
import time
import server/scenarios { CommandResult, read_file_bytes, run_command, write_file }
import ./models/delivered
import ./models/example { expect_faithful }
import ./end_to_end/machine {
  converting, files_in, january_files, keeping_weekdays, make_folder, refusal_of, refused,
  with_example,
}

const visits_plan = """
  file,column,treatment,group,owner,format
  customers.csv,id,hex,customer,,
  customers.csv,name,name,person,,
  customers.csv,city,keep,,,
  customers.csv,notes,blank,,,
  visits.csv,customer,hex,customer,,
  visits.csv,seen,date,,customer,D.M.YYYY
  """

const ann = "3f2b8c1e-9a4d-4e6f-8b7a-0c5d2e1f9a3b"
const bob = "c47d0e92-15ab-4f38-a6c1-7e9b3d5f2a80"

fn deliver_visits() {
  write_file("plan.csv", visits_plan)
  write_file(
    "jan/customers.csv",
    "\u{feff}id;name;city;notes\r\n{ann};Lee, Ann;\"\";Ring first\r\n{bob};Bob Ng;;\"\"\r\n",
  )
  write_file("jan/visits.csv", "customer\tseen\n{ann}\t5.1.2026 09:30\n{ann}\t8.1.2026 17:05\n")
  expect run_command(converting("jan", "jan"))
    == CommandResult { stdout: "converted customers.csv\nconverted visits.csv\ndelivered jan\n" }
}

fn is_small_uuid(id: Str) -> Bool {
  id.split('-').map(part => part.size) == [8, 4, 4, 4, 12]
    and id.bytes.all(byte => byte is '0'..='9' | 'a'..='f' | '-')
}

// A day that's counted from 5 January 2026, as D.M.YYYY.
fn visit_day(days: Int) -> Text {
  day = time.Date.from_day_number(example.day_of("2026-01-05") + days)
  "{day.day}.{day.month}.{day.year}"
}

test "init doesn't replace a vault" with scenarios {
  with_example(() => {
    expect run_command("init --vault vault") == refused("vault isn't empty")
  })
}

test "two months join each other, and only their files are delivered" with scenarios {
  with_example(() => {
    expect run_command(converting("january", "jan")) == CommandResult {
      stdout: "converted customers.csv\nconverted orders-01.csv\nconverted shipments-01.csv\n"
        + "delivered jan\n",
    }

    expect files_in("delivery") == january_files
    expect run_command(converting("february", "feb")).exit_code == 0
    expect_faithful([("january", "jan"), ("february", "feb")])
  })
}

test "a mistake in the last file stops the run before anything is saved" with scenarios {
  (contents, message) = each(
    ("order,phone\n50017,555\n", ": the plan has no treatment for the column \"phone\""),
    ("order\n\"50017\n", ", line 2: a quote isn't closed"),
  )
  with_example(() => {
    table_before = read_file_bytes("vault/table")
    write_file("january/shipments-late.csv", contents)
    expect run_command(converting("january", "jan")) == refused("shipments-late.csv{message}")
    expect files_in("delivery") == [] and files_in("vault") == ["vault/table"]
    expect read_file_bytes("vault/table") == table_before
  })
}

test "each kind of failure has its exit code" with scenarios {
  with_example(() => {
    make_folder("empty")
    expect run_command(converting("empty", "jan")) == refused("empty has no files")
    expect run_command(converting("january", each("../jan", ".jan"))).exit_code == 2
    expect run_command(converting("march", "mar"))
      == CommandResult { exit_code: 3, stderr: "standin: \"march\": no such file or folder\n" }
  })
}

test "only convert takes --keep-weekdays" with scenarios {
  with_example(() => {
    result = run_command("{each("init --vault new", "status --vault vault")} --keep-weekdays")
    expect result.exit_code == 2
      and result.stdout == ""
      and result.stderr.contains("--keep-weekdays")
  })
}

test "files that are written in different ways each keep theirs, and still join" with scenarios {
  with_example(() => {
    deliver_visits()
    customers = delivered.text("jan/customers.csv")
    [_, first, second] = csv.rows(customers, ';') else panic("there are two customers")
    expect customers
      == "\u{feff}id;name;city;notes\r\n{first[0]};{first[1]};\"\";\r\n{second[0]};{second[1]};;\r\n"
    expect is_small_uuid(first[0]) and is_small_uuid(second[0])
    expect Set.of([first[0], second[0], ann, bob]).size == 4

    visits = delivered.text("jan/visits.csv")
    shifts = List.filled_by(729, at => at - 364).filter(shift => shift != 0)
    expect shifts.any(shift => {
      (came, left) = ("{visit_day(shift)} 09:30", "{visit_day(shift + 3)} 17:05")
      visits == "customer\tseen\n{first[0]}\t{came}\n{first[0]}\t{left}\n"
    })
  })
}

test "status lists no set whose run was refused, or couldn't read its export" with scenarios {
  with_example(() => {
    deliver_visits()
    write_file("extra/customers.csv", "id,phone\n{ann},555 0100\n")
    write_file("feb/visits.csv", "customer,seen\n{bob},2.2.2026\n")
    expect refusal_of(converting("extra", "extra")).contains("phone")
    expect refusal_of(converting("feb", "jan")).contains("--set")
    expect refusal_of("{converting("feb", "feb")} --staging delivery/work").contains("inside")
    expect refusal_of(keeping_weekdays("jan", "jan")).contains("--keep-weekdays")
    expect run_command(converting("march", "mar")).exit_code == 3

    expect run_command("status --vault vault")
      == CommandResult { stdout: "jan: delivered, 2 files\n" }
    expect files_in("delivery") == ["delivery/jan/customers.csv", "delivery/jan/visits.csv"]
  })
}
