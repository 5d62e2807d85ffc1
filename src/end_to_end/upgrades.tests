// Rules 1, 2 and 11 of NOTES.md, on vaults that older versions saved. Those from before
// --keep-weekdays are tried in weekdays.tests.
import server/scenarios { CommandResult, run_command, write_file }
import ../older_vaults
import ../models/delivered
import ./machine { converting, refusal_of, with_example }

test "a set that an older version got wrong is made by today's rules once it's removed"
    with scenarios {
  with_example(() => {
    write_file("vault/table", older_vaults.parcels_table_before_revision_1)
    write_file("vault/sets", older_vaults.parcels_ledger_before_revision_1)
    write_file(
      "plan.csv",
      """
        file,column,treatment,group,owner
        *,customer,identifier,customer,
        *,order,identifier,order,customer
        *,parcel,identifier,parcel,order
        *,day,date,,parcel
        """,
    )
    write_file("jan/a.csv", "customer,order,parcel,day\nC-1,,P-2,2026-01-05\n")
    write_file("feb/a.csv", "customer,order,parcel,day\nC-1,501,P-1,2026-01-05\n")
    for set in ["jan", "feb"] {
      expect run_command(converting(set, set))
        == CommandResult { stdout: "converted a.csv\ndelivered {set}\n" }
    }

    expect delivered.column("jan/a.csv", "day") == delivered.column("feb/a.csv", "day")
  })
}

test "an older vault keeps stand-ins that gained or lost a zero after a space" with scenarios {
  with_example(() => {
    write_file("vault/table", older_vaults.tills_table_before_revision_1)
    format = each("*7", "C-*|*7")
    write_file("plan.csv", "file,column,treatment,group,format\n*,id,identifier,till,{format}\n")
    write_file("jan/a.csv", "id\n 07\n 17\n 31\n")
    expect run_command(converting("jan", "jan")).exit_code == 0
    expect delivered.text("jan/a.csv") == "id\n 37\n 77\n 09\n"
  })
}

test "an older vault's -04 stays, and leaves the ids -1 to -9 a stand-in short" with scenarios {
  with_example(() => {
    write_file("vault/table", older_vaults.table_before_signs)
    write_file("plan.csv", "file,column,treatment,group\n*,id,identifier,till\n")
    write_file("jan/a.csv", "id\n" + List.filled_by(9, at => "-{at + 1}\n").join(""))
    expect refusal_of(converting("jan", "jan")).ends_with("has no stand-in of this shape left\n")

    write_file("jan/a.csv", "id\n-12\n")
    expect run_command(converting("jan", "jan")).exit_code == 0
    expect delivered.text("jan/a.csv") == "id\n-04\n"
  })
}
