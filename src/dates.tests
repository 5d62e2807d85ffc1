fn format_named(name: Str) -> DateFormat { DateFormat.named(name) else panic("that's a format") }

fn shifted(format_name: Str, cell: Str, shift: Shift) -> Text? {
  format = format_named(format_name)
  format.write_moved(try format.read(cell), shift)
}

test "a date keeps its format across months, years and leap days" {
  expect shifted("YYYY-MM-DD", "2024-02-28", 2) == "2024-03-01"
  expect shifted("DD/MM/YYYY", "01/03/2023", -1) == "28/02/2023"
  expect shifted("M/D/YYYY", "12/31/1999", 2) == "1/2/2000"
  expect shifted("D.M.YYYY", "1.1.2000", -364) == "2.1.1999"
  expect shifted("YYYYMMDD", "19000228", 1) == "19000301"
  expect shifted("YYYY-MM-DD", "9998-12-31", 364) == "9999-12-30"
  expect shifted("YYYY-MM-DD", "0002-01-01", -364) == "0001-01-02"
}

test "a time of day is kept" {
  clock = each(" 9:30", "T09:30:15Z", " 09:30:15.25+02", "T23:59-05:00", " 1:05 PM", " 01:05 +0530")
  expect shifted("YYYY-MM-DD", "2026-01-31{clock}", 1) == "2026-02-01{clock}"
}

test "nothing but a time may follow a date" {
  rest = each(" ", "1", " call Ann", " 2026-02-01", " 9:30 Ann", " 9:30-2026-02-01", "é", " 9:3")
  expect shifted("YYYY-MM-DD", "2026-01-31{rest}", 1) is none
}

test "what isn't a date, or is at the calendar's edge, isn't read" {
  cell = each("", "2026-02-30", "2026-1-05", "26-01-05", "2026/01/05", "9999-12-31", "0001-01-01")
  expect shifted("YYYY-MM-DD", cell, -1) is none
}

test "a format that's ambiguous or incomplete has no name" {
  expect DateFormat.named(each("", "YYYYMD", "DD/MM/YY", "YYYY-MM", "D/MM/YYYY")) is none
}

test "a date reads back as it was written" (day: time.DayNumber) {
  date = MovableDate.of(Date.from_day_number(day)) else return
  format = format_named(each("YYYY-MM-DD", "YYYY/M/D", "DDMMYYYY", "D.M.YYYY", "MM/DD/YYYY"))
  expect format.read(format.write(date)) == DatedCell { date, time_of_day: "" }
}

test "shifts go both ways, and cover their range" {
  expect Set.of(List.filled_by(20_000, _ => random_shift(:day))).size == 2 * 364
}

test "a shift in weeks is any of 1 to 52, either way" {
  forward = List.filled_by(52, at => 7 * (at + 1))
  drawn = List.filled_by(5000, _ => Int(random_shift(:week)))
  expect Set.of(drawn) == Set.of(forward + forward.map(days => -days))
}
