import cli
import file_changes
import io
import printf
import system
import ./codebook
import ./conversion
import ./dates { ShiftUnit }
import ./delivery { SetName }
import ./owners { NewOwners }
import ./places { Places }
import ./plan { Plan }
import ./refusal { Refusal }
import ./rows
import ./vault { Vault }

// Rows are converted only by these two, which have to be given a saved table.
claim never uses rows.Layout.convert except [delivery.Dock.stage, delivery.Dock.is_staged]

// The vault and the staging folder each have one function that writes files, and the delivery
// folder gets them only by `Dock.deliver`.
claim never uses io.Folder.save except [Vault.save_checked]
claim never uses io.Folder.save_with except [delivery.Dock.stage, Vault.save_checked]
claim never uses io.Folder.rename_new except [delivery.Dock.deliver]

// These two keep to the staging folder, so neither the table nor a delivered set is ever removed.
claim never uses io.Folder.remove except [delivery.Dock.seal, delivery.Dock.discard]
claim never uses io.Folder.remove_tree except [delivery.Dock.discard]

// Nothing else can put a file anywhere, as a copy, a link or another kind of save would.
claim never uses files except [
  files.read,
  io.Folder.save,
  io.Folder.save_with,
  io.Folder.rename_new,
  io.Folder.open_to_edit,
  io.Folder.lock,
  io.Folder.sync,
  io.make_private_folders,
  io.Folder.make_folders,
  io.Folder.remove,
  io.Folder.remove_tree,
  file_changes.remove_temps,
]

// A new command can't go around the claims on `conversion.convert`.
claim never uses Vault.save except [Vault.create, conversion.convert]
claim never uses Vault.save_checked except [Vault.save, Vault.record]
claim never uses delivery.Dock.open except [conversion.convert]

// No table is made or read until core dumps are off.
claim before codebook.Codebook.new { vault.are_core_dumps_off() }
claim before Vault.load { vault.are_core_dumps_off() }

// Turns a client's CSV exports into test data whose files still join.
type Command =
  | init(VaultOption)                          // make a private vault for a new client
  | convert(export: cli.File, ConvertOptions)  // convert a folder of CSV files, and deliver it
  | status(VaultOption)                        // list the sets, and whether each was delivered

data VaultOption {
  vault: cli.File,  // the private folder for this client's substitutions
}

data ConvertOptions {
  plan: cli.File,           // the CSV file that gives each column's treatment
  vault: cli.File,          // the private folder for this client's substitutions
  delivery: cli.File,       // the folder that the developers can see
  set: SetName,             // what to call the finished set there
  staging: cli.File?,       // where to put it together, if the vault is on another disk
  accept_new_owners: Bool,  // let this export change whose an order is, and so its shift
  keep_weekdays: Bool,      // move dates by whole weeks, so that a Monday stays a Monday
}

Command is cli.Cli
VaultOption is cli.Cli { vault as "--vault DIR" }

ConvertOptions is cli.Cli {
  plan as "--plan FILE",
  vault as "--vault DIR",
  delivery as "--delivery DIR",
  set as "--set NAME",
  staging as "--staging DIR"
}

fn convert(export: Path, options: ConvertOptions) {
  claim before conversion.convert(new_owners: chosen) {
    (chosen is :accept) == options.accept_new_owners
  }

  claim before conversion.convert(unit: chosen) { (chosen is :week) == options.keep_weekdays }

  plan = Plan.parse(io.read_text(options.plan.path())) catch Refusal(e) {
    fail e.at(options.plan.text())
  }

  vault_path = options.vault.path()
  staging: Path = if options.staging is some(named) { named.path() } else { "{vault_path}/staging" }
  folders = Places { export, vault: vault_path, staging, delivery: options.delivery.path() }
  new_owners: NewOwners = if options.accept_new_owners { :accept } else { :refuse }
  unit: ShiftUnit = if options.keep_weekdays { :week } else { :day }
  conversion.convert(folders, plan, options.set, new_owners, unit)
}

fn print_status(path: Path) {
  for set, progress in Vault.open(path).ledger().sets {
    Console.print("{printf.replace_control_chars(set)}: {progress.summary()}")
  }
}

fn run(command: Command) {
  match command {
    :init(options) => Vault.create(options.vault.path())
    :convert(export, options) => convert(export.path(), options)
    :status(options) => print_status(options.vault.path())
  }
}

pub fn main() -> u8 {
  command = cli.read<Command>("standin") catch e { return cli.report(e) }
  run(command) catch e {
    return match e {
      Refusal(refused) => io.report(1, "standin: {system.unquoted_line(refused.message)}")
      io.Error(failure) => io.report(3, "standin: {failure}")
    }
  }

  0
}
