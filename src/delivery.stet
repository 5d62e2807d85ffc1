// Puts a set together in the staging folder, and moves it to the delivery folder in one step.
import csv
import file_trees
import io
import sha256
import ./manifest { Manifest }
import ./owners { RunId }
import ./places { Places }
import ./refusal { Refusal }
import ./sheet { Sheet }
import ./vault { SavedCodebook }

// The name of a set's folder in the delivery folder.
pub type SetName = Text
  where not it.is_empty() and not it.has('/') and not it.starts_with("."),
    "has to be a name with no slash, and no dot at its start"

pub type Dock { staging: io.Folder, delivery: io.Folder }

pub fn Dock.open(places: Places) -> Dock {
  claim if succeeds {
    any io.Folder.open_to_edit(path) returned folder {
      path == places.staging and identical(folder, result.staging)
    }
  }

  claim if succeeds {
    any io.Folder.open_to_edit(path) returned folder {
      path == places.delivery and identical(folder, result.delivery)
    }
  }

  delivery = io.Folder.open_to_edit(places.delivery)
  io.make_private_folders(places.staging)
  staging = io.Folder.open_to_edit(places.staging)
  if staging.stat()?.device != delivery.stat()?.device { fail different_disks() }
  Dock { staging, delivery }
}

// A copy to another disk would show the developers a set that's half there.
fn different_disks() -> Refusal {
  Refusal("the delivery folder is on another disk or mount. Name a folder beside it with --staging")
}

// Each run has a folder of its own, so it can't pick up a file that was made from another table.
fn folder_of(run: RunId) -> Text { "standin-{Int(run)}" }

pub fn Dock.prepare(self, run: RunId) { @staging.make_folders(folder_of(run)) }

pub fn Dock.discard(self, run: RunId) {
  claim before io.Folder.remove_tree(folder, name, _) {
    identical(folder, @staging) and name == folder_of(run)
  }

  claim never uses files except [io.Folder.remove_tree]

  @staging.remove_tree(folder_of(run))
}

// The file gets its name only once all of it is on the disk.
pub fn Dock.stage(self, name: Str, take source: Sheet, saved: SavedCodebook) {
  claim before Sheet.convert(_, book, _) { identical(book, saved.book) }
  claim before io.Folder.save_with(folder, _, _, is_durable, _) {
    identical(folder, @staging) and is_durable
  }

  // The file gets all that the CSV writer made, and nothing else but a byte-order mark.
  claim before write_piece(piece, _) {
    piece == sheet.byte_order_mark.bytes
      or (last csv.Writer.take_text returned text and piece == text.bytes)
  }

  claim if succeeds {
    after csv.Writer.take_text returned text { write_piece(text.bytes) returned _ }
  }

  @staging.save_with(
    "{folder_of(saved.book.run)}/{name}",
    add => source.convert(saved.book, piece => write_piece(piece, add)),
  )
}

// A claim can't name the calls of a closure, but it can name these.
fn write_piece(piece: [u8], add: fn([u8]) fails io.Error) { add(piece) }

// Whether the file is there as `stage` would write it. Anything may happen to it between two runs.
pub fn Dock.is_staged(self, name: Str, take source: Sheet, saved: SavedCodebook) -> Bool {
  claim never uses files except [files.read]

  path = "{folder_of(saved.book.run)}/{name}"
  if @staging.stat(path)?.kind != :file { return false }
  var expected = sha256.Sha256.new()
  source.convert(saved.book, piece => expected.add(piece))
  manifest.digest_of(@staging, path) == expected.digest()
}

// Checks that the staged files are those of the export and no others, and returns their manifest.
pub fn Dock.seal(self, run: RunId, export: Manifest) -> Manifest {
  claim if succeeds { result.names() == export.names() }

  // The manifest is of the run's folder, whose names a power cut can no longer lose.
  claim if succeeds {
    any io.Folder.subfolder(parent, name) returned opened {
      identical(parent, @staging)
        and name == folder_of(run)
        and any io.Folder.sync(synced, below) returned _ {
          identical(synced, opened) and below == ""
        }
        and any Manifest.of(listed) returned found { identical(listed, opened) and found == result }
    }
  }

  claim before io.Folder.remove(from, _, _) {
    any io.Folder.subfolder(parent, name) returned opened {
      identical(parent, @staging) and name == folder_of(run) and identical(from, opened)
    }
  }

  folder = @staging.subfolder(folder_of(run))
  for name in folder.list_names() {
    if file_trees.is_unfinished(name) { folder.remove(name) }
  }

  folder.sync()  // A killed run may have named a file without syncing the name.
  staged = Manifest.of(folder)
  if staged.names() != export.names() {
    fail Refusal("something else has changed {folder.name}. Remove it, and run this again")
  }

  staged
}

pub fn Dock.has_name(self, set: SetName) -> Bool { @delivery.exists(set) }

// Fails unless the delivered set is the one with this manifest. Whoever delivered it may have been
// killed before its sync, so this makes it durable too.
pub fn Dock.confirm(self, set: SetName, expected: Manifest) {
  is_folder = @delivery.stat(set)?.kind == :folder
  if not is_folder or Manifest.of(@delivery.subfolder(set)) != expected { fail @name_is_taken(set) }
  @delivery.sync()
  @staging.sync()
}

pub fn Dock.name_is_taken(self, set: SetName) -> Refusal {
  Refusal("{@delivery.name_of(set)} already holds something else. Remove it, or use another --set")
}

pub fn Dock.deliver(self, run: RunId, set: SetName) {
  claim before io.Folder.rename_new(folder, from, to, is_durable, _) {
    identical(folder, @staging) and from == folder_of(run) and to == set and is_durable
  }

  claim before io.Folder.rename_new(into: target) {
    target is some(folder) and identical(folder, @delivery)
  }

  @staging.rename_new(folder_of(run), set, into: @delivery) catch e {
    match e.reason {
      :exists => fail @name_is_taken(set)
      :cross_device => fail different_disks()
      else => fail e
    }
  }
}
