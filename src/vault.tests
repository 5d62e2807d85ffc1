import system { FakeDisk }
import unix { FakeProcess }
import ./declarations { Declarations }
import ./older_vaults

with Fs, Disk, FileInfo, FileControl = FakeDisk.new(), Process, ProcessControl = FakeProcess.new()

test "a saved table survives a power cut" {
  Vault.create("vault")
  var book = Vault.open("vault").load().into_unsaved()
  book.learn_value("person", "Ann", :name)
  _ = Vault.open("vault").save(book)
  Disk.restart(each(0..10))
  expect Vault.open("vault").load().book == book
}

test "a vault is private, and is refused once it isn't" {
  Vault.create("vault")
  expect file_details.metadata("vault", true)?.mode == 0o700
  expect file_details.metadata("vault/table", true)?.mode == 0o600

  if each(false, true) {
    file_details.chmod("vault", each(0o750, 0o701))
  } else {
    file_details.chown("vault", 1234, none)
  }

  expect Vault.open("vault") fails Refusal { .. }
}

test "a table is never replaced by a new one" {
  expect Vault.open("vault") fails Refusal { .. }
  Vault.create("vault")
  expect Vault.create("vault") fails Refusal { message: "vault isn't empty" }
}

test "one run has the vault at a time" {
  Vault.create("vault")
  first = Vault.open("vault")
  expect Vault.open("vault") fails Refusal { message: "another run is using vault" }
  _ = take first
  _ = Vault.open("vault")
}

test "any damage to the table is noticed" (position: u16, is_cut: Bool) {
  Vault.create("vault")
  edit contents = Fs.files["vault/table"]
  at = Int(position) % contents.size
  if is_cut { contents.truncate(at) } else { contents[at] ^= 1 }
  expect Vault.open("vault").load() fails Refusal {
    message: "vault/table is damaged. Restore it from your latest backup",
  }
}

test "making or opening a vault turns core dumps off for good" {
  Vault.create("vault")
  expect Process.limits.get(:core) == (0, 0)

  Process.limits.clear()
  _ = Vault.open("vault")
  expect Process.limits.get(:core) == (0, 0)
}

test "a vault stays shut if core dumps can't be turned off" {
  Vault.create("vault")
  ProcessControl.set_resource_limit.answer_next(:failed(:denied))
  expect Vault.open("vault") fails Refusal {
    message: "core dumps can't be turned off: access is denied",
  }
}

test "an older vault opens, and takes the declarations that its stand-ins obey" {
  Vault.create("vault")
  Fs.files["vault/table"] = older_vaults.table_before_declarations
  var book = Vault.open("vault").load().into_unsaved()
  expect book.declare("buyer", Declarations { placeholders: ["NULL"] }) fails Refusal { .. }
  book.declare("buyer", Declarations { placeholders: ["n/a"] })
  _ = Vault.open("vault").save(book)

  loaded = Vault.open("vault").load()
  expect loaded.book.stand_in("buyer", "C-1001") == "T-9293"
  expect loaded.book.is_placeholder("buyer", "n/a")
}
