// One CSV file of an export, read a row at a time.
import csv { Writer }
import io
import sha256
import streams
import system
import ./codebook { Codebook }
import ./manifest { Entry }
import ./owners { NewOwners }
import ./plan { Plan }
import ./refusal { Refusal }
import ./rows { Layout }

// A file's lines, which are checked against the manifest when they end.
type CheckedLines {
  entry: Entry,
  file: io.File,
  reader: streams.LineReader,
  hash: sha256.Sha256,
  offset: Size = 0,
}

fn CheckedLines.open(folder: io.Folder, entry: Entry) -> CheckedLines {
  reader = streams.LineReader.new(system.no_limit)
  CheckedLines { entry, file: folder.open(entry.name), reader, hash: sha256.Sha256.new() }
}

fn CheckedLines.next(edit self) -> Bool {
  has_line = @reader.next(() => {
    chunk = try @file.next_at(edit @offset)
    @hash.add(chunk)
    some(chunk)
  }) catch streams.LineTooLong(_) {
    panic("lines have no limit")
  }

  if not has_line and @hash.digest() != @entry.digest {
    fail Refusal("{@entry.name} changed during the run")
  }

  has_line
}

// How a file is written, which its converted copy follows.
data Dialect { separator: csv.Separator, line_ending: csv.LineEnding, has_byte_order_mark: Bool }

pub const byte_order_mark = "\u{feff}"

fn Dialect.of(first_line: [u8], separator: csv.Separator?) -> Dialect {
  Dialect {
    separator: separator else csv.guess_separator(first_line.utf8_lossy()),
    line_ending: if first_line.ends_with("\r\n") { :crlf } else { :lf },
    has_byte_order_mark: first_line.starts_with(byte_order_mark),
  }
}

pub type Sheet {
  lines: CheckedLines,
  parser: csv.LineReader,
  dialect: Dialect,
  layout: Layout,
  is_blank_row: Bool = false,  // The parser skips a blank line, but with one column it's a row.
}

const separators: [csv.Separator] = [',', ';', '\t', '|']

// Reads the header, and fails unless the plan declares all of it.
pub fn Sheet.open(folder: io.Folder, entry: Entry, plan: Plan) -> Sheet {
  claim if succeeds {
    last Layout.of(file, names, used) returned layout
      and layout == result.layout
      and file == entry.name
      and used == plan
      and names == result.parser.names.map(name => name.trim())
  }

  Sheet.read_header(folder, entry, plan, none) catch Refusal(refused) {
    // One line is little to guess from, so any separator that gives the plan's columns will do.
    for separator in separators {
      return Sheet.read_header(folder, entry, plan, separator) catch Refusal(_) { continue }
    }

    fail refused
  }
}

// Guesses the separator if it isn't given.
fn Sheet.read_header(
  folder: io.Folder,
  entry: Entry,
  plan: Plan,
  separator: csv.Separator?,
) -> Sheet {
  var lines = CheckedLines.open(folder, entry)
  no_header = Refusal("{entry.name} has no header")
  if not lines.next() { fail no_header }
  dialect = Dialect.of(lines.reader.line_with_ending(), separator)

  var parser = csv.named_line_reader(dialect.separator)
  parser.max_row_bytes = system.no_limit
  loop {
    _ = parse_line(lines, edit parser)
    if not parser.names.is_empty() { break }
    if not lines.next() { fail no_header }
  }

  names: List<Text> = parser.names.map(name => name.trim())
  layout = Layout.of(entry.name, names, plan) catch e { fail e.at(entry.name) }
  Sheet { lines, parser, dialect, layout }
}

// Returns whether the current line completes a row.
fn parse_line(lines: CheckedLines, edit parser: csv.LineReader) -> Bool {
  match parser.add_line(lines.reader.line_with_ending()) {
    :row => true
    :need_input => false
    :invalid(kind) => fail lines.refusal(parser.error_line(), "{kind.message()}")
  }
}

fn CheckedLines.refusal(self, line: Int, message: Str) -> Refusal {
  Refusal("{@entry.name}, line {line}: {message}")
}

fn Sheet.next_row(edit self) -> Bool {
  while @lines.next() {
    is_row = parse_line(@lines, edit @parser)
    @is_blank_row = not is_row and @parser.names.size == 1 and not @parser.is_mid_row()
    if is_row or @is_blank_row { return true }
  }

  if @parser.end() is :invalid(kind) {
    fail @lines.refusal(@parser.error_line(), "{kind.message()}")
  }

  false
}

const blank_row: List<Text> = [""]

fn Sheet.row(self) -> [Text] {
  if @is_blank_row { blank_row } else { @parser.row }
}

// Adds whatever the table needs to convert this file, apart from what `learn_shifts` does.
pub fn Sheet.learn(take self, edit book: Codebook, new_owners: NewOwners) {
  claim book.extends(old book)
  claim book.continues_run(old book)
  claim new_owners is :accept or book.keeps_owners(old book)

  while @next_row() {
    invariant book.extends(old book)

    @layout.learn(@row(), edit book, new_owners) catch e {
      fail @lines.refusal(@parser.line, e.message)
    }
  }
}

// Adds the shifts that had to wait until every file of the export had named its owners.
pub fn Sheet.learn_shifts(take self, edit book: Codebook) {
  claim book.adds_only_shifts(old book)

  if not @layout.may_lack_shifts(book) { return }
  while @next_row() {
    @layout.learn_shifts(@row(), edit book) catch e { fail @lines.refusal(@parser.line, e.message) }
  }
}

const piece_bytes = 64 * 1024

// Passes the converted file to `add`, in pieces.
pub fn Sheet.convert(edit self, book: Codebook, add: fn([u8]) fails io.Error) {
  // Each row that's read is converted by this file's layout and this table.
  claim before Layout.convert(layout, row, used) {
    last Sheet.next_row(sheet) returned true
      and row == sheet.row()
      and layout == (old self).layout
      and identical(used, book)
  }

  // The CSV writer gets the header, and otherwise only what `Layout.convert` has just returned.
  claim before Writer.write_row(_, cells) { cells == (old self).parser.names }
  claim before Writer.write_row_with_nulls(_, cells, _, _) {
    last Layout.convert returned converted and cells == converted
  }

  claim never uses Writer.write_cell except [Writer.write_row, Writer.write_row_with_nulls]
  claim never uses Writer.write_record

  // No row is left unread, skipped, or left in the writer.
  claim if succeeds { last Sheet.next_row returned false }
  claim if succeeds { Layout.convert.calls.size == Sheet.next_row.calls.size - 1 }
  claim if succeeds {
    Writer.write_row_with_nulls.calls.size == Layout.convert.calls.size
  }

  claim if succeeds {
    after Writer.write_row_with_nulls returned _ { Writer.take_text called }
  }

  if @dialect.has_byte_order_mark { add(byte_order_mark) }
  var writer = Writer.for_programs(@dialect.separator, @dialect.line_ending)
  writer.write_row(@parser.names)

  var nulls = List<Bool>()  // Databases tell a null, which has no quotes, from "".
  while @next_row() {
    cells = @layout.convert(@row(), book) catch e { fail @lines.refusal(@parser.line, e.message) }
    if @is_blank_row { nulls = [true] } else { @parser.find_nulls(edit nulls) }
    writer.write_row_with_nulls(cells, @layout.nulls_after(nulls))
    if writer.pending_bytes() >= piece_bytes { add(writer.take_text()) }
  }

  add(writer.take_text())
}
