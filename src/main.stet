import cli
import io
import system
import ./refusal { Refusal }
import ./vault

// Turns a client's CSV exports into test data whose files still join.
type Command =
  | init(VaultOption)  // make a private vault for a new client

data VaultOption {
  vault: cli.File,  // the private folder for this client's substitutions
}

Command is cli.Cli
VaultOption is cli.Cli { vault as "--vault DIR" }

fn run(command: Command) {
  match command {
    :init(options) => vault.create(options.vault.path())
  }
}

fn main() -> u8 {
  command = cli.read<Command>("standin") catch e { return cli.report(e) }
  run(command) catch e {
    return match e {
      Refusal(refused) => io.report(1, "standin: {system.unquoted_line(refused.message)}")
      io.Error(failure) => io.report(3, "standin: {failure}")
    }
  }

  0
}
