// Plans that may forget owners and mark groups, and a plain model of which have to be accepted. The
// model is written from README.md, and calls none of the program's code.
import server/scenarios { write_file }
import ./delivered
import ./oracle { Oracle, Run }

// A parcel really belongs to an order, and an order to a customer.
pub type Group = parcel | order | customer | staff

table real_owner(group: Group) -> Group? {
  :parcel => :order
  :order  => :customer
  else    => none
}

// What one plan says: the groups whose owner it leaves out, that it marks, that have no date, and
// whose columns are in a file of their own.
pub data Draft { forgotten: Groups, marked: Groups, undated: Groups, apart: Groups = [] }
type Groups = List<Group> where it.size <= 4
pub type Drafts = List<Draft> where it.size <= 3

fn Draft.file_of(self, group: Group) -> Text {
  if @apart.has(group) { "{group}.csv" } else { "row.csv" }
}

fn Draft.is_beside_owner(self, group: Group) -> Bool {
  real_owner(group) is some(owner) and @file_of(owner) == @file_of(group)
}

fn Draft.gives_owner(self, group: Group) -> Bool {
  @is_beside_owner(group) and not @forgotten.has(group)
}

fn Draft.groups_beside(self, group: Group) -> List<Group> {
  Group.all.filter(other => @file_of(other) == @file_of(group))
}

// Each file has one row, with a value of each of its groups and the same day for each of them.
fn Draft.write(self, folder: Str) {
  var plan = "file,column,treatment,group,owner\n"
  for group in Group.all {
    // This file is never in the export.
    if @marked.has(group) { plan.add("marks.csv,{group},name,{group},{group}\n") }

    file = @file_of(group)
    owner = if @gives_owner(group) { real_owner(group)?.name else "" } else { "" }
    plan.add("{file},{group},identifier,{group},{owner}\n")
    treatment = if @undated.has(group) { "blank,," } else { "date,,{group}" }
    plan.add("{file},day of {group},{treatment}\n")

    columns = @groups_beside(group)
    header = columns.map(column => "{column},day of {column}").join(",")
    write_file("{folder}/{file}", "{header}\n{columns.map(_ => "17,2026-01-05").join(",")}\n")
  }

  write_file("plan.csv", plan)
}

// What the accepted plans have said, and the day that each group without an owner has come out as.
pub data Model {
  owned: List<Group> = [],
  shifted: List<Group> = [],
  days: Map<Group, Text> = Map(),
}

fn top_of(group: Group, owned: [Group]) -> Group {
  if owned.has(group) and real_owner(group) is some(owner) { top_of(owner, owned) } else { group }
}

// Returns whether the plan has to be accepted, or else refused and forgotten.
fn Model.learn(edit self, draft: Draft) -> Bool {
  given = Group.all.filter(group => draft.gives_owner(group))
  if @owned.any(group => draft.is_beside_owner(group) and not given.has(group)) { return false }

  owned: List<Group> = @owned + given
  if given.any(group => @shifted.has(group)) { return false }
  if draft.marked.any(group => owned.has(group)) { return false }

  tops = Group.all.filter(group => not draft.undated.has(group)).map(group => top_of(group, owned))
  if Set.of(tops).size > 1 and not tops.all(top => draft.marked.has(top)) { return false }

  @shifted += tops + given.map(group => top_of(group, owned))
  @owned = owned
  true
}

pub Model is Oracle {
  fn prepare(edit self, draft: Draft, set: Str) -> Run {
    draft.write(set)
    Run { outcome: if @learn(draft) { :delivered } else { :refused([]) } }
  }

  fn check_delivered(edit self, draft: Draft, set: Str) {
    for group in Group.all {
      if draft.undated.has(group) { continue }
      day = delivered.column("{set}/{draft.file_of(group)}", "day of {group}")[0]
      expect day != "2026-01-05" and @days.get_or_insert(top_of(group, @owned), day) == day
    }
  }
}
