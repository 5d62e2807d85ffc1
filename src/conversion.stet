// One run: read the whole export, save the table, write the files, and deliver them.
import io
import printf
import ./delivery { Dock, SetName }
import ./manifest { Entry, Manifest }
import ./places { Places }
import ./plan { Plan }
import ./refusal { Refusal }
import ./sheet { Sheet }
import ./vault { SavedCodebook, Vault }

// An export in which every column of every file has a treatment.
type Export { folder: io.Folder, files: Manifest, plan: Plan }

fn Export.open(path: Path, take declared: Plan) -> Export {
  folder = io.Folder.open_to_read(path)
  files = Manifest.of(folder)
  if files.entries.is_empty() { fail Refusal("{folder.name} has no files") }
  for entry in files.entries { _ = Sheet.open(folder, entry, declared) }
  Export { folder, files, plan: declared }
}

fn Export.sheet(self, entry: Entry) -> Sheet { Sheet.open(@folder, entry, @plan) }

pub fn convert(folders: Places, take declared: Plan, set: SetName) {
  claim before Dock.deliver { Places.check_apart returned _ and stage_all returned _ }

  folders.check_apart()
  safe = vault.open(folders.vault)
  export = Export.open(folders.export, declared)
  dock = Dock.open(folders)
  dock.check_name_is_free(set)

  loaded = safe.load()
  dock.discard(loaded.book.run)
  saved = learn_and_save(export, loaded, safe)
  stage_all(export, saved, dock)
  dock.deliver(saved.book.run, set)
  Console.print("delivered {set}")
}

fn learn_and_save(export: Export, take loaded: SavedCodebook, safe: Vault) -> SavedCodebook {
  claim before Vault.save(_, grown) { grown.extends(loaded.book) }

  var book = loaded.into_unsaved()
  book.begin_run()
  for rule in export.plan.rules {
    if rule.treatment is :replace(group, _, some(owner)) { book.declare_owner(group, owner.group) }
  }

  for entry in export.files.entries { export.sheet(entry).learn(edit book) }
  safe.save(book)
}

fn stage_all(export: Export, saved: SavedCodebook, dock: Dock) {
  dock.prepare(saved.book.run)
  for entry in export.files.entries {
    dock.stage(entry.name, export.sheet(entry), saved)
    Console.print("converted {printf.replace_control_chars(entry.name)}")
  }
}
