// Reads the date in a cell, moves it, and writes it in the same format.
import bytes { Bytes }
import time { Date }

const max_shift = 364  // A whole year would leave a birthday where it was.

// A number of days.
pub type Shift = Int where -max_shift <= it <= max_shift and it != 0

// A run moves each date by a whole number of these.
pub table ShiftUnit | days: Int {
  day               | 1
  week              | 7
}

pub ShiftUnit is Bytes

pub fn ShiftUnit.divides(self, shift: Shift) -> Bool { shift % @days == 0 }

// Whether what was moved by this unit will do for a run that asks for another.
pub fn ShiftUnit.satisfies(self, asked: ShiftUnit) -> Bool { self is :week or asked is :day }

pub fn random_shift(unit: ShiftUnit) -> Shift {
  claim unit.divides(result)

  days = unit.days * (1 + Random.below(max_shift / unit.days))
  if Random.below(2) == 0 { -days } else { days }
}

// A date that stays in the calendar under every shift. That leaves out the usual placeholders
// 0001-01-01 and 9999-12-31, which would give the shift away.
pub type MovableDate = Date where 2 <= it.year <= 9998

pub fn moved(date: MovableDate, shift: Shift) -> Date {
  claim time.days_between(date, result) == shift

  Date.from_day_number(date.day_number() + shift)
}

pub proof fn intervals_are_kept(first: MovableDate, second: MovableDate, shift: Shift) {
  claim time.days_between(moved(first, shift), moved(second, shift))
    == time.days_between(first, second)
}

pub proof fn no_date_stays(date: MovableDate, shift: Shift) { claim moved(date, shift) != date }

pub proof fn only_whole_weeks_keep_the_weekday(date: MovableDate, shift: Shift) {
  claim (moved(date, shift).weekday() == date.weekday()) == ShiftUnit.week.divides(shift)
}

// Where each part of a date is written.
table Order   | year_at: Size | month_at: Size | day_at: Size {
  year_first  | 0             | 1              | 2
  day_first   | 2             | 1              | 0
  month_first | 2             | 0              | 1
}

pub type DateFormat { order: Order, separator: Text, is_padded: Bool }

const formats = all_formats()

fn all_formats() -> List<DateFormat> {
  var found = List<DateFormat>()
  for order in Order.all {
    for separator in ["-", "/", ".", ""] {
      found.push(DateFormat { order, separator, is_padded: true })
      if separator != "" {
        found.push(DateFormat { order, separator, is_padded: false })
      }
    }
  }

  found
}

// Finds a format by a name such as YYYY-MM-DD, D.M.YYYY or YYYYMMDD.
pub fn DateFormat.named(name: Str) -> DateFormat? {
  formats.first_where(format => format.name() == name)
}

pub fn DateFormat.name(self) -> Text {
  if @is_padded { @arrange("YYYY", "MM", "DD") } else { @arrange("YYYY", "M", "D") }
}

fn DateFormat.arrange(self, year: Str, month: Str, day: Str) -> Text {
  var parts: [Str; 3] = ["", "", ""]
  parts[@order.year_at] = year
  parts[@order.month_at] = month
  parts[@order.day_at] = day
  parts.join(@separator)
}

fn DateFormat.write(self, date: Date) -> Text {
  width = if @is_padded { 2 } else { 1 }
  @arrange(date.year.zero_pad(4), date.month.zero_pad(width), date.day.zero_pad(width))
}

// `time_of_day` is whatever follows the date, with its leading space or T. It may be empty.
pub data DatedCell { date: MovableDate, time_of_day: Str }

pub fn DateFormat.read(self, cell: Str) -> DatedCell? {
  var rest = cell, numbers = [0, 0, 0]
  for part in 0..3 {
    if part > 0 { rest = try rest.strip_prefix(@separator) }
    width = if part == @order.year_at { 4 } else { 2 }
    fewest = if @is_padded or part == @order.year_at { width } else { 1 }
    (number, after) = try leading_number(rest, fewest, width)
    numbers[part] = number
    rest = after
  }

  date = try Date.of(numbers[@order.year_at], numbers[@order.month_at], numbers[@order.day_at])
  if not rest.is_empty() and not is_time_of_day(rest) { return none }
  DatedCell { date: try MovableDate.of(date), time_of_day: rest }
}

// The cells that stand for "no date" in a column, and the days that they may mean.
pub data Placeholders { cells: List<Text>, days: List<Date> }

pub fn Placeholders.of(cells: [Text], format: DateFormat) -> Placeholders {
  Placeholders { cells, days: cells.flat_map(cell => format.days_meant_by(cell)) }
}

// A spreadsheet may have rewritten a plan's day in another format, and there's no telling which.
fn DateFormat.days_meant_by(self, text: Str) -> List<Date> {
  if @read(text) is some(dated) { return [dated.date] }
  formats.filter_map(format => format.read(text)?.date)
}

pub fn DateFormat.write_moved(self, cell: DatedCell, shift: Shift) -> Text {
  @write(moved(cell.date, shift)) + cell.time_of_day
}

const digits = ascii_set("0123456789")

// Returns the number that the text begins with, and the rest of the text.
fn leading_number(text: Str, fewest_digits: Size, most_digits: Size) -> (Int, Str)? {
  size = min(text.skip(0, digits), most_digits)
  if size < fewest_digits { return none }
  (try text.first_bytes(size).to_int(), text.last_bytes(text.size - size))
}

// A time is copied as it is, so this is strict: a note or a second date mustn't pass for one.
fn is_time_of_day(text: Str) -> Bool {
  clock = text.strip_prefix("T") else text.strip_prefix(" ") else return false
  ending = (after_clock(clock) else return false).trim_prefix(" ")
  ending is "" | "Z" | "UTC" | "AM" | "PM" or after_offset(ending) == ""
}

// Skips 9:30, 09:30:15 or 09:30:15.250.
fn after_clock(text: Str) -> Str? {
  (_, after_hour) = try leading_number(text, 1, 2)
  (_, after_minute) = try leading_number(try after_hour.strip_prefix(":"), 2, 2)
  seconds = after_minute.strip_prefix(":") else return after_minute
  (_, after_second) = try leading_number(seconds, 2, 2)
  fraction = after_second.strip_prefix(".") else return after_second
  (try leading_number(fraction, 1, 9)).1
}

// Skips +02, -0500 or +05:30.
fn after_offset(text: Str) -> Str? {
  unsigned = try (text.strip_prefix("+") else text.strip_prefix("-"))
  (_, after_hours) = try leading_number(unsigned, 2, 2)
  (_, after_minutes) = leading_number(after_hours.trim_prefix(":"), 2, 2) else return after_hours
  after_minutes
}
