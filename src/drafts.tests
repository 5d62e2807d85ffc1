// Plans that may forget owners and mark groups, and a plain model of which have to be accepted. The
// model is written from README.md, and calls none of the program's code.
import csv
import server/scenarios { read_file, write_file }

// A parcel really belongs to an order, and an order to a customer.
pub type Group = parcel | order | customer | staff

table real_owner(group: Group) -> Group? {
  :parcel => :order
  :order  => :customer
  else    => none
}

// What one plan says: the groups whose owner it leaves out, that it marks, and that have no date.
pub data Draft { forgotten: Groups, marked: Groups, undated: Groups }
type Groups = List<Group> where it.size <= 4
pub type Drafts = List<Draft> where it.size <= 3

// The export has one row, with a value of each group and the same day for each of them.
pub fn Draft.write(self, folder: Str) {
  var plan = "file,column,treatment,group,owner\n"
  for group in Group.all {
    // This file is never in the export.
    if @marked.has(group) { plan.add("marks.csv,{group},name,{group},{group}\n") }

    owner = if @forgotten.has(group) { "" } else { real_owner(group)?.name else "" }
    plan.add("row.csv,{group},identifier,{group},{owner}\n")
    treatment = if @undated.has(group) { "blank,," } else { "date,,{group}" }
    plan.add("row.csv,day of {group},{treatment}\n")
  }

  write_file("plan.csv", plan)
  header = Group.all.map(group => "{group},day of {group}").join(",")
  write_file("{folder}/row.csv", "{header}\n{Group.all.map(_ => "17,2026-01-05").join(",")}\n")
}

// What the accepted plans have said, and the day that each group without an owner has come out as.
pub data Model {
  owned: List<Group> = [],
  shifted: List<Group> = [],
  days: Map<Group, Text> = Map(),
}

fn top_of(group: Group, owned: [Group]) -> Group {
  if owned.has(group) and real_owner(group) is some(owner) { top_of(owner, owned) } else { group }
}

// Returns whether the plan has to be accepted, or else refused and forgotten.
pub fn Model.learn(edit self, draft: Draft) -> Bool {
  given =
    Group.all.filter(group => real_owner(group) is not none and not draft.forgotten.has(group))
  owned: List<Group> = @owned + given
  if given.any(group => @shifted.has(group)) { return false }
  if draft.marked.any(group => owned.has(group)) { return false }

  tops = Group.all.filter(group => not draft.undated.has(group)).map(group => top_of(group, owned))
  if Set.of(tops).size > 1 and not tops.all(top => draft.marked.has(top)) { return false }

  @shifted += tops + given.map(group => top_of(group, owned))
  @owned = owned
  true
}

pub fn Model.check_delivered(edit self, draft: Draft, set: Str) {
  row = csv.rows(read_file("delivery/{set}/row.csv") else panic("the file is missing"), ',')[1]
  for at, group in Group.all {
    if draft.undated.has(group) { continue }
    day = row[2 * at + 1]
    expect day != "2026-01-05" and @days.get_or_insert(top_of(group, @owned), day) == day
  }
}
