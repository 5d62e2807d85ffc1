// The simulated machine on which this folder's tests run the real main.
import file_details
import file_trees
import io
import server/scenarios { CommandResult, main_host, read_file, read_file_bytes, run_command }
import ../main
import ../models/example
import ../models/oracle { Oracle }

// The machine starts with the example's files, a new vault and an empty delivery folder.
pub fn with_example(scene: fn()) {
  scenarios.run(main.main, autostart: false, files: example.files, () => {
    make_folder("delivery")
    expect run_command("init --vault vault") == CommandResult {}
    scene()
  })
}

pub fn example_plan() -> Text { read_file("plan.csv") else panic("the example has a plan") }

// The example's plan, with staff too. Both they and the customers are marked as independent.
pub fn marked_plan() -> Text {
  example_plan().replace("id,identifier,customer,", "id,identifier,customer,id")
    + "staff.csv,id,identifier,staff,id,,\nstaff.csv,hired,date,,id,,\n"
}

pub fn make_folder(path: Path) {
  expect main_host()
    .run_function(
      () => {
        io.make_folders(path)
        true
      } catch _ {
        false
      }
    )
}

pub fn make_link(target: Path, at: Path) {
  expect main_host()
    .run_function(
      () => {
        file_details.make_symlink(target, at)
        true
      } catch _ {
        false
      }
    )
}

// The command that converts a folder by plan.csv.
pub fn converting(export: Str, set: Str) -> Text {
  "convert {export} --plan plan.csv --vault vault --delivery delivery --set {set}"
}

pub fn keeping_weekdays(export: Str, set: Str) -> Text {
  "{converting(export, set)} --keep-weekdays"
}

pub fn files_in(folder: Str) -> List<Text> {
  main_host()
    .edit_disk(disk => disk.files.keys().filter(path => path.starts_with("{folder}/")).sorted())
}

// The converted files that are on the disk, staged or delivered, by name.
pub fn finished_files() -> Map<Text, Text?> {
  var found = Map<Text, Text?>()
  for path in files_in("vault/staging") + files_in("delivery") {
    name = path.cut_last('/').1 else panic("it's in a folder")
    if not file_trees.is_unfinished(name) { found[name] = read_file(path) }
  }

  found
}

pub fn refused(message: Str) -> CommandResult {
  CommandResult { exit_code: 1, stderr: "standin: {message}\n" }
}

pub const january_files: List<Text> = [
  "delivery/jan/customers.csv",
  "delivery/jan/orders-01.csv",
  "delivery/jan/shipments-01.csv",
]

fn vault_contents() -> List<(Text, List<u8>?)> {
  files_in("vault").map(path => (path, read_file_bytes(path)))
}

// Returns the message of a run that has to be refused, and to leave no trace.
pub fn refusal_of(command: Str) -> Text {
  (vault_before, delivered_before) = (vault_contents(), files_in("delivery"))
  result = run_command(command)
  expect result.exit_code == 1 and result.stdout == ""
  expect vault_contents() == vault_before and files_in("delivery") == delivered_before
  result.stderr
}

// Stops a run at its first file of over 10,000 bytes.
pub fn run_out_of_room(command: Str) {
  main_host().edit_disk(disk => { disk.max_file_size = 10_000 })
  expect run_command(command).exit_code == 3
  main_host().edit_disk(disk => { disk.max_file_size = 1 << 30 })
  expect files_in("delivery") == []
}

// Converts the months in order, with one vault.
pub fn expect_as_modeled<M: Oracle>(take model: M, months: [M.Month]) {
  with_example(() => {
    for number, month in months {
      set = "month-{number}"
      run = model.prepare(month, set)
      command = converting(set, set) + run.options.map(option => " {option}").join("")
      match run.outcome {
        :delivered => {
          expect run_command(command).exit_code == 0
          model.check_delivered(month, set)
        }
        :refused(words) => {
          message = refusal_of(command)
          expect words.all(word => message.contains(word))
        }
      }
    }
  })
}
