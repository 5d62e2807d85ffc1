// Rule 2 of NOTES.md: different whole numbers get stand-ins that are different numbers.
import server/scenarios { CommandResult, run_command, write_file }
import ../models/delivered
import ./machine { converting, refusal_of, with_example }

// Converts these ids, and counts the different numbers that their stand-ins load as.
fn count_delivered_numbers(ids: [Text]) -> Int {
  write_file("plan.csv", "file,column,treatment,group\n*,total,keep,\n*,id,identifier,till\n")
  write_file("jan/tills.csv", "total, id\n" + ids.map(id => "5,{id}\n").join(""))
  expect run_command(converting("jan", "jan"))
    == CommandResult { stdout: "converted tills.csv\ndelivered jan\n" }
  given = delivered.column("jan/tills.csv", " id")
  Set.of(given.filter_map(id => id.replace(",", "").trim().to_int())).size
}

test "the ids -1 to -60 load as 60 integers" with scenarios {
  with_example(() => {
    write_file("apr/customers.csv", "id\n" + List.filled_by(60, at => "-{at + 1}\n").join(""))
    expect run_command(converting("apr", "apr"))
      == CommandResult { stdout: "converted customers.csv\ndelivered apr\n" }

    ids = delivered.text("apr/customers.csv").lines()[1..]
    expect Set.of(ids.filter_map(id => id.to_int())).size == 60
    for id in ids {
      expect id.to_int() is some(number) and -99 <= number <= -1 and id == "{number}"
    }
  })
}

test "a run is refused if a real -0 leaves a value no stand-in" with scenarios {
  sign = each("-", "+")
  with_example(() => {
    write_file(
      "apr/customers.csv",
      "id\n" + List.filled_by(10, digit => "{sign}{digit}\n").join(""),
    )
    expect refusal_of(converting("apr", "apr"))
      .ends_with("column id: the group customer has no stand-in of this shape left\n")
  })
}

test "ids after a space are as many numbers, each after a space" with scenarios {
  with_example(() => {
    expect count_delivered_numbers(List.filled_by(99, at => " {at + 1}")) == 99
    expect delivered.column("jan/tills.csv", " id").all(id => id.starts_with(" "))
  })
}

test "right-aligned ids are as many numbers" with scenarios {
  with_example(() => {
    expect count_delivered_numbers(List.filled_by(999, at => "{at + 1}".pad_start(3))) == 999
  })
}

test "ids with thousands separators are as many numbers" with scenarios {
  with_example(() => {
    ids = List.filled_by(5000, at => "\"{(at + 1).with_commas()}\"")
    expect count_delivered_numbers(ids) == 5000
  })
}
