// The private folder that holds one client's substitution table, and the ledger of their sets.
import bytes
import file_changes
import file_details
import file_trees
import io
import sha256
import unix { Process, ProcessControl }
import ./codebook { Codebook }
import ./ledger { Ledger, Progress }
import ./refusal { Refusal }

const table_file = "table"
const ledger_file = "sets"

// Other runs are kept out until this is dropped, or the process ends in any way.
pub type Vault { folder: io.Folder, _lock: io.Lock }

// Only this makes a new table, so that a mistyped path can't quietly give everyone new stand-ins.
pub fn Vault.create(path: Path) {
  io.make_private_folders(path)
  vault = lock_private_folder(path)
  if not vault.folder.list_names().all(file_trees.is_unfinished) {
    fail Refusal("{path.display()} isn't empty")
  }

  _ = vault.save(Codebook.new())
}

pub fn Vault.open(path: Path) -> Vault {
  claim if succeeds {
    any io.Folder.open_to_edit(opened) returned folder {
      opened == path and identical(folder, result.folder)
    }
  }

  if not io.exists("{path}/{table_file}") {
    fail Refusal("{path.display()} isn't a vault. For a new client, make one with `standin init`")
  }

  vault = lock_private_folder(path)
  _ = file_changes.remove_temps(path)
  vault
}

// A core dump would write the table to the working folder, which may be the delivery folder.
fn forbid_core_dumps() {
  if ProcessControl.set_resource_limit(:core, 0, 0) is :failed(reason) {
    fail Refusal("core dumps can't be turned off: {reason}")
  }
}

pub spec fn are_core_dumps_off() -> Bool {
  ProcessControl.set_resource_limit(:core, 0, 0) returned :done
}

fn lock_private_folder(path: Path) -> Vault {
  forbid_core_dumps()
  folder = io.Folder.open_to_edit(path)
  details = file_details.metadata_of(folder)
  if details.user != Process.user() or (details.mode & 0o077) != 0 {
    fail Refusal("{folder.name} has to belong to you, and be closed to others (chmod 700)")
  }

  lock = folder.lock(wait: 0s) catch io.Error { reason: :busy, .. } {
    fail Refusal("another run is using {folder.name}")
  }

  Vault { folder, _lock: lock }
}

// A table that's safely on the disk. Only `load` and `save` make one, and nothing can add to it.
pub type SavedCodebook { pub readonly book: Codebook }

pub fn SavedCodebook.into_unsaved(take self) -> Codebook { take @book }

pub fn Vault.load(self) -> SavedCodebook {
  claim if succeeds { io.Folder.sync returned _ }
  claim if succeeds {
    any Vault.read_checked(_, name) returned contents {
      name == table_file and bytes.try_decode<Codebook>(contents) == result.book
    }
  }

  @folder.sync()  // The last run may have been killed between its rename and its sync.
  book = bytes.try_decode<Codebook>(@read_checked(table_file)) else fail @damaged(table_file)
  for set, progress in @ledger().sets {
    if not book.has_seen(progress.run) {
      fail Refusal(
        "{@folder.name_of(table_file)} is older than the set {set}, or isn't this vault's"
      )
    }
  }

  SavedCodebook { book }
}

pub fn Vault.save(self, take book: Codebook) -> SavedCodebook {
  claim if succeeds { identical(result.book, old book) }
  claim if succeeds {
    any io.Folder.save(_, name, contents, _, is_durable) returned _ {
      name == table_file and is_durable and contents.starts_with(bytes.encode(result.book))
    }
  }

  @save_checked(table_file, bytes.encode(book))
  SavedCodebook { book }
}

pub fn Vault.ledger(self) -> Ledger {
  contents = @read_checked(ledger_file) catch io.Error { reason: :missing, .. } { return Ledger {} }
  bytes.try_decode<Ledger>(contents) else fail @damaged(ledger_file)
}

pub fn Vault.record(self, set: Str, take progress: Progress) {
  claim before io.Folder.save(_, name, _, _, _) { name != table_file }

  var updated = @ledger()
  updated.sets[set] = progress
  @save_checked(ledger_file, bytes.encode(updated))
}

// A file ends with its checksum, since a flipped bit would otherwise just be another stand-in.
const checksum_size = 32

fn Vault.save_checked(self, name: Str, take contents: List<u8>) {
  claim before io.Folder.save(folder, _, _, mode, _) {
    identical(folder, @folder) and mode == 0o600
  }

  claim never uses files except [io.Folder.save]

  contents.extend(sha256.sha256(contents))
  @folder.save(name, contents, mode: 0o600)
}

fn Vault.read_checked(self, name: Str) -> List<u8> {
  var contents = @folder.read(name)
  if contents.size < checksum_size { fail @damaged(name) }
  checksum = contents.split_off(contents.size - checksum_size)
  if checksum != sha256.sha256(contents) { fail @damaged(name) }
  contents
}

fn Vault.damaged(self, name: Str) -> Refusal {
  Refusal("{@folder.name_of(name)} is damaged. Restore it from your latest backup")
}
