// Rules 4, 8 and 14 of NOTES.md: a plan can't leave out an owner, a mark or a heading unnoticed.
import server/scenarios { CommandResult, read_file, run_command, write_file }
import ../models/delivered
import ../models/drafts
import ../models/example { expect_faithful }
import ./machine {
  converting, example_plan, expect_as_modeled, files_in, january_files, marked_plan, refusal_of,
  refused, with_example,
}
import ./parcels { deliver_parcels }

test "a plan that forgets the orders' owner is refused, and the corrected one isn't"
    with scenarios {
  with_example(() => {
    corrected = example_plan()
    write_file("plan.csv", corrected.replace("order,customer,", "order,,"))
    expect run_command(converting("january", "jan")) == refused(
      "the plan's dates lead to several groups, and these aren't marked as independent: customer, order. "
        + "Give a group an owner, or mark it by having one of its columns name itself as owner"
    )
    expect files_in("delivery") == []

    write_file("plan.csv", corrected)
    expect run_command(converting("january", "jan")).exit_code == 0
    expect_faithful([("january", "jan")])
  })
}

test "dates move apart only where a plan says so, whatever it forgets" (plans: drafts.Drafts)
    with scenarios {
  expect_as_modeled(drafts.Model {}, plans)
}

test "the vault remembers owners from plan to plan, but not marks" with scenarios {
  second = drafts.Draft {
    forgotten: each([], [:order], [:parcel]),
    marked: each([], [:staff], [:staff, :customer], [:staff, :customer, :order]),
    undated: each([], [:staff]),
    apart: each([], [:customer], [:order]),
  }

  expect_as_modeled(drafts.Model {}, [
    drafts.Draft { forgotten: [], marked: [:staff, :customer], undated: [] },
    second,
  ])
}

test "marking a plan changes no stand-in or shift" with scenarios {
  with_example(() => {
    expect run_command(converting("january", "jan")).exit_code == 0
    write_file("plan.csv", marked_plan())
    expect run_command(converting("january", "again")).exit_code == 0
    for path in january_files {
      expect read_file(path.replace("jan", "again")) == read_file(path)
    }
  })
}

test "a missing mark, a mark on an owned group and a circle are each refused" with scenarios {
  (rows, message) = each(
    ("a,id,name,van,,,\na,bought,date,,id,,\n", "aren't marked as independent: van. Give"),
    ("a,id,name,order,id,,\n", "the group order has an owner, so it can't be marked"),
    ("staff.csv,manager,identifier,staff,id,,\n", "the group staff would own itself"),
  )
  with_example(() => {
    write_file("plan.csv", marked_plan() + rows)
    expect refusal_of(converting("january", "jan")).contains(message)
  })
}

test "a plan that drops an owner can't hide a change of hands" with scenarios {
  with_example(() => {
    deliver_parcels()
    write_file(
      "plan.csv",
      """
        file,column,treatment,group,owner,format,placeholders
        orders.csv,id,identifier,purchase,,,
        orders.csv,customer,identifier,buyer,,,
        orders.csv,placed,date,,customer,,
        shipments.csv,order,identifier,purchase,,,
        shipments.csv,arrived,date,,order,,
        """,
    )
    write_file("feb/orders.csv", "id,customer,placed\n501,C-2,2026-01-05\n")
    write_file("feb/shipments.csv", "order,arrived\n501,2026-01-08\n")
    expect refusal_of(converting("feb", "feb") + each("", " --accept-new-owners"))
      == "standin: an earlier plan said that the group buyer owns the group purchase. "
        + "This one has both under orders.csv, so it has to give that owner too\n"
  })
}

test "a plan for shipments alone needn't give the orders' owner" with scenarios {
  with_example(() => {
    deliver_parcels()
    write_file(
      "plan.csv",
      """
        file,column,treatment,group,owner,format,
        shipments.csv,order,identifier,purchase,,,
        shipments.csv,arrived,date,,order,,
        """,
    )
    write_file("ships/shipments.csv", "order,arrived\n501,2026-01-08\n")
    expect run_command(converting("ships", "ships"))
      == CommandResult { stdout: "converted shipments.csv\ndelivered ships\n" }
    expect example.day_of(delivered.column("ships/shipments.csv", "arrived")[0])
      == example.day_of(delivered.column("jan/orders.csv", "placed")[0]) + 3
  })
}

test "placeholders aren't ignored if their heading is empty or ends in a line break"
    with scenarios {
  (heading, mistake) = each(
    ("", "column 7 has no heading"),
    ("\"placeholders\n\"", "\"placeholders\\x0a\" isn't a heading of a plan"),
  )
  with_example(() => {
    write_file(
      "plan.csv",
      """
        file,column,treatment,group,owner,format,{heading}
        customers.csv,id,identifier,buyer,,,
        customers.csv,born,date,,id,MM/DD/YYYY,01/01/1900
        """,
    )
    write_file("people/customers.csv", "id,born\nC-1,01/01/1900\nC-2,02/29/1984\n")
    expect refusal_of(converting("people", "people"))
      == "standin: plan.csv: {mistake}. Correct it, or add the missing headings: placeholders\n"
  })
}
