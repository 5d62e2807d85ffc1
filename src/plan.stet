// The plan is a CSV file with a row for each column of the export, which declares its treatment.
import csv
import glob
import sha256
import ./check_digits { Check }
import ./dates { DateFormat, Placeholders }
import ./declarations { Declarations }
import ./manifest { Digest }
import ./owners { Owners }
import ./patterns { Pattern }
import ./refusal { Refusal }
import ./shapes { Style }

pub type Treatment =
  | keep
  | blank
  | replace(group: Text, style: Style, owner: Owner?)
  | shift(format: DateFormat, placeholders: Placeholders, owner: Owner)

// The column of the same row that says whose value or date this is, and that column's group.
pub data Owner { column: Text, group: Text }

pub fn Treatment.owner(self) -> Owner? {
  match self {
    :keep | :blank => none
    :replace(_, _, owner) => owner
    :shift(_, _, owner) => owner
  }
}

// `file` is a pattern, such as orders-*.csv.
pub data Rule { file: Text, column: Text, treatment: Treatment }

pub fn Rule.covers(self, file: Str, column: Str) -> Bool {
  @column == column and glob.matches_wildcard(@file, file)
}

// A column that names itself as its owner marks its group as independent. Its treatment has no
// owner, so the mark changes nothing in the table.
pub data Plan {
  rules: List<Rule>,
  groups: Map<Text, Declarations>,  // every group, with all that its columns declare
  independent_groups: List<Text>,
  digest: Digest,
}

// A row as it's written in the plan.
data Row {
  file: Text,
  column: Text,
  treatment: Text,
  group: Text?,
  owner: Text?,
  format: Text?,
  placeholders: Text?,
}

Row is csv.Csv

const required_headings: [Str] = ["file", "column", "treatment"]
const optional_headings: [Str] = ["group", "owner", "format", "placeholders"]

pub fn Plan.parse(text: Str) -> Plan {
  options = csv.RecordOptions { allow_missing: optional_headings, trim_cells: true }
  separator = csv.guess_separator(text)
  check_headings(text, separator) catch csv.ParseError(e) { fail Refusal("{e}") }
  rows = csv.decode<Row>(text, separator, options) catch e { fail Refusal("{e}") }

  var rules = List<Rule>(), groups = Map<Text, Declarations>()
  for row in rows {
    place = "{row.file}, column {row.column}"
    treatment = row.parse_treatment(rows) catch e { fail e.at(place) }
    if row.group is some(group) {
      row.declare(group, edit groups) catch e { fail e.at(place) }
    }

    rules.push(Rule { file: row.file, column: row.column, treatment })
  }

  independent_groups = rows.filter_map(row => row.marked_group())
  Plan { rules, groups, independent_groups, digest: sha256.sha256(text) }
}

// This is all that `csv.decode` trims. Trimming more would pass a heading that it doesn't read.
const padding = ascii_set(" \t")

// An unknown or empty heading may stand for a missing one, whose cells would then be ignored.
fn check_headings(text: Str, separator: csv.Separator) {
  var reader = csv.named_reader(text, separator)
  rows = reader.read_all()
  headings = reader.names.map(name => name.trim_chars(padding))
  known = required_headings + optional_headings
  missing = known.filter(heading => not headings.has(heading)).join(", ")
  if missing.is_empty() { return }

  remedy = "Correct it, or add the missing headings: {missing}"
  for at, heading in headings {
    if known.has(heading) { continue }
    if not heading.trim().is_empty() {
      fail Refusal("\"{heading}\" isn't a heading of a plan. {remedy}")
    }

    if rows.any(row => not row[at].trim().is_empty()) {
      fail Refusal("column {at + 1} has no heading. {remedy}")
    }
  }
}

fn Row.parse_treatment(self, rows: [Row]) -> Treatment {
  owner = @find_owner(rows)
  if @style() is some(style) {
    return :replace(@group else fail Refusal("it needs a group"), style, owner)
  }

  if @treatment is not ("date" | "keep" | "blank") {
    fail Refusal("the treatment has to be name, identifier, hex, luhn, iban, date, keep or blank")
  }

  if @group is not none {
    fail Refusal("only a name, an identifier, hex, luhn or iban has a group")
  }

  if @treatment == "date" {
    return @parse_date(owner else fail Refusal("a date needs an owner"))
  }

  if owner is not none { fail Refusal("a column that's kept or blanked has no owner") }
  if @format is not none or @placeholders is not none {
    fail Refusal("a column that's kept or blanked has no format or placeholders")
  }

  if @treatment == "keep" { :keep } else { :blank }
}

// Returns none unless the column is replaced. Check digits are declared for its whole group.
fn Row.style(self) -> Style? {
  if Check.from_name(@treatment) is none { Style.from_name(@treatment) } else { :identifier }
}

fn Row.parse_date(self, take owner: Owner) -> Treatment {
  format = DateFormat.named(@format else "YYYY-MM-DD")
    else fail Refusal("the format has to be like YYYY-MM-DD, DD.MM.YYYY, M/D/YYYY or YYYYMMDD")
  :shift(format, Placeholders.of(items_of(@placeholders), format), owner)
}

// Splits a cell such as `NULL | n/a`.
fn items_of(cell: Text?) -> List<Text> {
  listed = cell else return []
  listed.split('|').map(item => item.trim())
}

// Adds what this column declares to what its group has.
fn Row.declare(self, group: Str, edit groups: Map<Text, Declarations>) {
  check = Check.from_name(@treatment)
  edit declared = groups.get_or_insert(group, Declarations { check })
  if declared.check != check {
    fail Refusal("if one column of the group {group} is luhn or iban, all need that treatment")
  }

  for placeholder in items_of(@placeholders) {
    if not placeholder.is_empty() { declared.placeholders.push_unique(placeholder) }
  }

  for text in items_of(@format) {
    pattern = Pattern.parse(text)
      else fail Refusal("each pattern of its format needs exactly one *, and another character")
    declared.patterns.push_unique(pattern)
  }
}

fn Row.marked_group(self) -> Text? {
  if @owner == @column { @group } else { none }
}

fn Row.find_owner(self, rows: [Row]) -> Owner? {
  if @marked_group() is not none { return none }
  column = try @owner
  group = rows.first_where(row => row.file == @file and row.column == column)?.group
    else fail Refusal("its owner {column} has to be a column of {@file} that has a group")
  Owner { column, group }
}

// Only a column with an owner is compared with the vault, so a plan that dropped one could hide a
// change of hands.
pub fn Plan.check_remembered_owners(self, known: Owners) {
  claim succeeds == @drops_no_owner(known)

  for rule in @rules {
    :replace(group, _, _) = rule.treatment else continue
    above = known.owner_group(group) else continue
    if not @gives_owner(group, above) and @has_column_of(above, rule.file) {
      fail Refusal(
        "an earlier plan said that the group {above} owns the group {group}. "
          + "This one has both under {rule.file}, so it has to give that owner too"
      )
    }
  }
}

pub spec fn Plan.drops_no_owner(self, known: Owners) -> Bool {
  every rule in @rules {
    if rule.treatment is :replace(group, _, _) and known.owner_group(group) is some(above) {
      @gives_owner(group, above) or not @has_column_of(above, rule.file)
    }
  }
}

fn Plan.gives_owner(self, group: Str, owner_group: Str) -> Bool {
  @rules.any(
    rule => rule.treatment is :replace(owned, _, some(owner))
      and owned == group
      and owner.group == owner_group
  )
}

fn Plan.has_column_of(self, group: Str, file: Str) -> Bool {
  @rules.any(
    rule => rule.file == file and rule.treatment is :replace(found, _, _) and found == group
  )
}

// Dates that lead to different groups move apart. That suits staff and customers, but it's also how
// a forgotten owner looks, so the plan has to say that it's meant. `known` has to hold this plan's
// owners, as well as those of earlier plans.
pub fn Plan.check_independence(self, known: Owners) {
  claim if succeeds { @parts_only_marked_groups(known) }
  claim if succeeds {
    every group in @independent_groups { not known.is_owned(group) }
  }

  if @independent_groups.first_where(group => known.is_owned(group)) is some(owned) {
    fail Refusal("the group {owned} has an owner, so it can't be marked as independent")
  }

  var tops = List<Text>()
  for at, rule in @rules {
    invariant every done in @rules[..at] {
      done.treatment is not :shift(_, _, _) or any top in tops { done.leads_to(top, known) }
    }

    if rule.treatment is :shift(_, _, owner) { tops.push_unique(known.top_group(owner.group)) }
  }

  unmarked = tops.filter(top => not @independent_groups.has(top))
  if tops.size > 1 and not unmarked.is_empty() {
    fail Refusal(
      "the plan's dates lead to several groups, and these aren't marked as independent: {unmarked.join(", ")}. "
        + "Give a group an owner, or mark it by having one of its columns name itself as owner"
    )
  }
}

// The dates all lead to one group, or each leads to one that's marked.
pub spec fn Plan.parts_only_marked_groups(self, known: Owners) -> Bool {
  (any top: Text {
    every rule in @rules { rule.leads_to(top, known) }
  })
    or every rule in @rules {
      any top in @independent_groups { rule.leads_to(top, known) }
    }
}

// If it's a date, its owners end at `top`.
spec fn Rule.leads_to(self, top: Str, known: Owners) -> Bool {
  :shift(_, _, owner) = @treatment else return true
  known.leads_to(owner.group, top)
}

// Returns the treatment of each column in a file's header.
pub fn Plan.treatments(self, file: Str, columns: [Text]) -> List<Treatment> {
  claim if succeeds {
    result.size == columns.size and every at, column in columns {
      any rule in @rules { rule.covers(file, column) and rule.treatment == result[at] }
    }
  }

  // This may be a row of real values, so the message quotes none of it.
  if not columns.any(column => @rules.any(rule => rule.covers(file, column))) {
    fail Refusal(
      "the plan has none of this file's columns. Check its name, and that it has a header"
    )
  }

  var treatments = List<Treatment>()
  for column in columns { treatments.push(@treatment(file, column)) }
  treatments
}

fn Plan.treatment(self, file: Str, column: Str) -> Treatment {
  claim succeeds == (@rules.count(rule => rule.covers(file, column)) == 1)
  claim if succeeds {
    any rule in @rules { rule.covers(file, column) and rule.treatment == result }
  }

  match @rules.filter(rule => rule.covers(file, column)) {
    [rule] => rule.treatment
    [] => fail Refusal("the plan has no treatment for the column \"{column}\"")
    else => fail Refusal("the plan has more than one treatment for the column \"{column}\"")
  }
}
