import system { FakeDisk }
import ./manifest { Manifest }

with Fs, Disk, FileInfo, FileControl = FakeDisk.new()

const plan_text = "file,column,treatment,group,owner\n*,a,keep,,\n*,b,keep,,\n*,note,blank,,\n"
  + "*,id,identifier,customer,\n*,born,date,,id\n*,\"net, EUR, rounded\",keep,,"

fn sheet_of(contents: [u8], declared: Str = plan_text) -> Sheet {
  Fs.files["export/f.csv"] = contents
  folder = io.Folder.open_to_read("export")
  Sheet.open(folder, Manifest.of(folder).entries[0], Plan.parse(declared))
}

fn converted(contents: [u8], declared: Str = plan_text) -> Text {
  var book = Codebook.new(), output = List<u8>()
  sheet_of(contents, declared).learn(edit book, :refuse)
  var source = sheet_of(contents, declared)
  source.convert(book, piece => output.extend(piece))
  output.utf8_lossy()
}

test "a file keeps its separator, line endings, byte-order mark and nulls" {
  contents = each(
    "a,b\n",
    "a,b\n1,\"two\r\n\nlines, \"\"quoted\"\"\"\n",
    "\u{feff}a;b\r\n1,5;x\r\n",
    "a\tb\n\t\"\"\n",
    "a| b\n1| 2\n",
    "a\n1\n\n\"\"\n",
  )
  expect converted(contents) == contents
}

test "a blanked column doesn't show which cells had a value" {
  expect converted("a,note\n1,secret\n\n2,\n3,\"\"") == "a,note\n1,\n2,\n3,\n"
}

test "a damaged file is refused, with the place" {
  (contents, start) = each(
    ("", "f.csv has no header"),
    ("\n\n", "f.csv has no header"),
    ("a,c\n", "f.csv: the plan has no treatment for the column \"c\""),
    ("secret,1\n", "f.csv: the plan has none of this file's columns"),
    ("a,a\n1,2\n", "f.csv, line 1: "),
    ("id, id,born\n1,2,2026-01-31\n", "f.csv: the owner column \"id\" is there more than once"),
    ("a,b\n1,2\n1,2,secret\n", "f.csv, line 3: "),
    ("a,b\nsecret\n", "f.csv, line 2: "),
    ("a,b\n1,\"secret\n3,4\n", "f.csv, line 2: "),
    ("id,born\n1,\n2,secret\n", "f.csv, line 3: column born: expected a date"),
  )
  message = converted(contents) catch Refusal(e) { e.message }
  expect message.starts_with(start) and not message.contains("secret")
}

test "a file that isn't UTF-8 is refused" {
  expect converted(concat(["a,b\n1,", [0xe9], "\n"])) fails Refusal { .. }
}

test "a file that changes after its checksum was taken is refused" {
  var opened = sheet_of("a,b\n1,2\n")
  io.open_to_write("export/f.csv").add("3,4\n")
  expect opened.convert(Codebook.new(), _ => {}) fails Refusal {
    message: "f.csv changed during the run",
  }
}

test "no damage to a row lets a real value through" (position: u16, new_byte: u8?) {
  header = "id,born,note\n"
  var body = copy "\"secret,1\",2026-01-31 10:00,\"a\nsecret\"\r\nsecret2,,secret\n".bytes
  at = Int(position) % body.size
  if new_byte is some(byte) { body[at] = byte } else { body.truncate(at) }
  output = converted(concat([header, body])) catch Refusal(e) { e.message }
  expect not output.contains("secret") and not output.contains("2026-01-31")
}

test "no message quotes a row that stands where the header should be" {
  cells: List<Text> =
    List.filled_by(each(1..=3), _ => each("secret", "", "\"secret,\n\"", "secret\""))
  first_row = cells.join(each(",", ";"))
  message = converted("{first_row}\n") catch Refusal(e) { e.message }
  expect message.starts_with("f.csv") and not message.contains("secret")
}

test "a file that's still being uploaded is refused" {
  io.make_folders("export")
  _upload = io.open_to_write("export/f.csv")
  expect Manifest.of(io.Folder.open_to_read("export")) fails Refusal {
    message: "f.csv is still being written",
  }
}

test "a file of many pieces has each of its rows converted, once and in order" {
  var contents = "a,id\n"
  for row in 0..1500 { contents.add("{row.zero_pad(100)},secret{row % 7}\n") }
  expect contents.size > 2 * piece_bytes

  lines = converted(contents).lines()
  stand_ins: List<Text> = lines[1..8].map(line => line.last_bytes(7))
  expect lines.size == 1501 and not lines.any(line => line.contains("secret"))
  for row, line in lines[1..] { expect line == "{row.zero_pad(100)},{stand_ins[row % 7]}" }
}

test "a value that the table doesn't have is refused" {
  var opened = sheet_of("id\nsecret\n")
  expect opened.convert(Codebook.new(), _ => {}) fails Refusal {
    message: "f.csv, line 2: column id: the file changed during the run",
  }
}

test "a semicolon is found after a blank line, and among names with commas" {
  expect converted("\na;b\n1;2\n") == "a;b\n1;2\n"
  expect converted("a;net, EUR, rounded\n1;2\n") == "a;net, EUR, rounded\n1;2\n"
}

test "a file is converted with any separator, whatever its columns are called" {
  name = "x{each(",", ";", "\t", "|", "\n", "\"")}".repeat(each(1, 3)) + "y"
  names: List<Text> = if each(true, false) { [name, "a"] } else { [name] }
  var declared = Writer.for_programs(',')
  var file = Writer.for_programs(each(',', ';', '\t', '|'), :lf)
  declared.write_row(["file", "column", "treatment"])
  for column in names { declared.write_row(["*", column, "blank"]) }
  file.write_row(names)
  file.write_row(names.map(_ => "secret"))

  output = converted(each("", "\n") + file.take_text(), declared.take_text())
  expect output.contains("y") and not output.contains("secret")
}
