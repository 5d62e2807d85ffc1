// Reads what a test's runs have delivered. Each path is below the delivery folder, as in jan/a.csv.
import csv
import server/scenarios { read_file }

pub fn text(path: Str) -> Text {
  read_file("delivery/{path}") else panic("a file wasn't delivered")
}

// The first row is the header. Blank lines are left out.
pub fn rows(path: Str) -> List<List<Text>> {
  csv.rows(text(path), ',') catch _ { panic("a delivered file isn't valid CSV") }
}

pub fn column(path: Str, name: Str) -> List<Text> {
  all = rows(path)
  at = all[0].find(name) else panic("a column is missing")
  all[1..].map(row => row[at])
}
