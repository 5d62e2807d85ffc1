// One run: read the whole export, save the table, write the files, and deliver them. If it's
// stopped at any point, running it again finishes the work.
import io
import printf
import ./codebook { Codebook }
import ./dates { ShiftUnit }
import ./delivery { Dock, SetName }
import ./ledger { Progress, Source, current_revision }
import ./manifest { Entry, Manifest }
import ./owners { NewOwners }
import ./places { Places }
import ./plan { Plan }
import ./refusal { Refusal }
import ./sheet { Sheet }
import ./vault { SavedCodebook, Vault }

// An export in which every column of every file has a treatment.
type Export { folder: io.Folder, files: Manifest, plan: Plan }

fn Export.open(path: Path, take plan: Plan) -> Export {
  folder = io.Folder.open_to_read(path)
  files = Manifest.of(folder)
  if files.entries.is_empty() { fail Refusal("{folder.name} has no files") }
  for entry in files.entries { _ = Sheet.open(folder, entry, plan) }
  Export { folder, files, plan }
}

fn Export.sheet(self, entry: Entry) -> Sheet { Sheet.open(@folder, entry, @plan) }

fn Export.source(self) -> Source { Source { plan: @plan.digest, files: @files } }

pub fn convert(
  folders: Places,
  take plan: Plan,
  set: SetName,
  new_owners: NewOwners,
  unit: ShiftUnit,
) {
  // The folders that it opens are the ones that it has found to be apart.
  claim before Vault.open(path) {
    path == folders.vault and Places.check_apart(folders) returned _
  }

  claim before Export.open(path, _) {
    path == folders.export and Places.check_apart(folders) returned _
  }

  claim before Dock.open(opened) { opened == folders and Places.check_apart(folders) returned _ }

  // The table that it saves has grown from the one that was in the vault.
  claim before Vault.save(_, grown) {
    last Vault.load returned loaded and grown.extends(loaded.book)
  }

  // No order changes hands, unless that's accepted.
  claim before Vault.save(_, grown) {
    last Vault.load returned loaded and (new_owners is :accept or grown.keeps_owners(loaded.book))
  }

  claim Vault.save.calls.size <= 1

  // Nothing is written for a plan that would move dates apart without saying so.
  claim before stage_all(staged, used, _) { staged.plan.parts_only_marked_groups(used.book.owners) }

  // If weekdays are to be kept, they are, even if the run was begun without that.
  claim before stage_all(_, used, _) { unit is :day or used.book.unit is :week }

  // It delivers the folder that it has staged, and has sealed against the same export.
  claim before Dock.deliver(_, delivered, _) {
    Places.check_apart returned _
      and last stage_all(staged, used, _) returned _
      and delivered == used.book.run
      and Dock.seal(_, delivered, staged.files) returned _
  }

  folders.check_apart()
  vault = Vault.open(folders.vault)
  export = Export.open(folders.export, plan)
  dock = Dock.open(folders)
  earlier = vault.ledger().progress(set, export.source())
  if dock.has_name(set) { return confirm_delivery(set, earlier, unit, dock, vault) }

  var saved = vault.load()
  if not can_resume(earlier, saved.book, unit) {
    saved = learn_and_save(export, saved, vault, dock, new_owners, unit)
  }

  // `adopt_plan` has checked this, in this run or the one that it resumes. It's repeated for the
  // claim on marked groups above, since a proof can't see what an earlier run did.
  export.plan.check_independence(saved.book.owners)
  stage_and_deliver(export, saved, set, vault, dock)
}

// The table is still the one that this set's reading saved, and that reading will do for this run.
fn can_resume(earlier: Progress?, book: Codebook, unit: ShiftUnit) -> Bool {
  progress = earlier else return false
  progress.run == book.run and progress.revision == current_revision and book.unit.satisfies(unit)
}

fn confirm_delivery(set: SetName, earlier: Progress?, unit: ShiftUnit, dock: Dock, vault: Vault) {
  progress = earlier else fail dock.name_is_taken(set)
  output = match progress.stage {
    :writing => fail dock.name_is_taken(set)
    :ready(files) | :delivered(files) => files
  }

  dock.confirm(set, output)
  if not progress.unit.satisfies(unit) {
    fail Refusal("the set {set} was delivered without --keep-weekdays")
  }

  vault.record(set, Progress { ..progress, stage: :delivered(output) })
  report("already delivered", set)
}

// An export is refused before the save, or its mistakes would stay in the table for later sets.
fn learn_and_save(
  export: Export,
  take loaded: SavedCodebook,
  vault: Vault,
  dock: Dock,
  new_owners: NewOwners,
  unit: ShiftUnit,
) -> SavedCodebook {
  claim before Vault.save(_, grown) { grown.extends(loaded.book) }
  claim before Vault.save(_, grown) { new_owners is :accept or grown.keeps_owners(loaded.book) }
  claim before Vault.save { export.plan.drops_no_owner(loaded.book.owners) }
  claim Vault.save.calls.size <= 1
  claim if succeeds { result.book.unit == unit }

  claim before Vault.save(_, grown) {
    every group, declared in export.plan.groups { grown.declared_for(group) == declared }
  }

  // The whole export is one run, so two of its files can't disagree about an owner.
  claim before Sheet.learn { Codebook.begin_run.calls.size == 1 }

  var book = loaded.into_unsaved()
  last_run = book.run
  book.begin_run(unit)
  adopt_plan(export.plan, edit book)
  learn_all(export, edit book, new_owners)

  // A refused run leaves these files alone, and after the save no run would look for them.
  dock.discard(last_run)
  vault.save(book)
}

// Adds the plan's declarations and owners to the table. Fails if they clash with what it remembers.
fn adopt_plan(plan: Plan, edit book: Codebook) {
  claim book.extends(old book)
  claim book.run == old book.run and book.keeps_owners(old book)
  claim if succeeds {
    every group, declared in plan.groups { book.declared_for(group) == declared }
  }

  plan.check_remembered_owners(book.owners)
  for group, declared in plan.groups { book.declare(group, declared) }
  for rule in plan.rules {
    if rule.treatment is :replace(group, _, some(owner)) { book.declare_owner(group, owner.group) }
  }

  plan.check_independence(book.owners)
}

fn learn_all(export: Export, edit book: Codebook, new_owners: NewOwners) {
  claim book.extends(old book)
  claim book.continues_run(old book)
  claim new_owners is :accept or book.keeps_owners(old book)

  book.reserve_older_numbers()
  for entry in export.files.entries { export.sheet(entry).learn(edit book, new_owners) }
  for entry in export.files.entries { export.sheet(entry).learn_shifts(edit book) }
}

// Each stage is recorded in the vault, for the run that follows if this one is stopped.
fn stage_and_deliver(export: Export, saved: SavedCodebook, set: SetName, vault: Vault, dock: Dock) {
  run = saved.book.run
  begun = Progress {
    source: export.source(),
    run,
    unit: saved.book.unit,
    revision: current_revision,
    stage: :writing,
  }

  vault.record(set, begun)
  stage_all(export, saved, dock)
  output = dock.seal(run, export.files)
  vault.record(set, Progress { ..begun, stage: :ready(output) })
  dock.deliver(run, set)
  vault.record(set, Progress { ..begun, stage: :delivered(output) })
  report("delivered", set)
}

fn stage_all(export: Export, saved: SavedCodebook, dock: Dock) {
  claim if succeeds { Dock.stage never failed }
  claim before Dock.stage(_, name, _, used) {
    last Sheet.open(_, opened, followed) returned _
      and opened.name == name
      and followed == export.plan
      and identical(used, saved)
  }

  dock.prepare(saved.book.run)
  for entry in export.files.entries {
    if dock.is_staged(entry.name, export.sheet(entry), saved) {
      report("already converted", entry.name)
    } else {
      dock.stage(entry.name, export.sheet(entry), saved)
      report("converted", entry.name)
    }
  }
}

fn report(step: Str, name: Str) { Console.print("{step} {printf.replace_control_chars(name)}") }
