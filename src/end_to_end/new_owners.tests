// Rules 8 and 9 of NOTES.md: an order changes hands only in a run that accepts it.
import server/scenarios { CommandResult, run_command, write_file }
import ../models/example { expect_faithful }
import ../models/shop
import ./machine { converting, expect_as_modeled, files_in, marked_plan, refusal_of, with_example }

fn write_orders(folder: Str, rows: Str) {
  write_file("{folder}/orders.csv", "id,customer,placed,total\n{rows}")
}

test "an order doesn't change hands unnoticed" with scenarios {
  with_example(() => {
    write_orders("jan", "50017,{each("C-1001", "")},2026-01-05,19.90\n")
    write_orders("feb", "50017,,2026-01-05,19.90\n50017,C-1002,2026-01-05,19.90\n")
    expect run_command(converting("jan", "jan")).exit_code == 0
    expect refusal_of(converting("feb", "feb"))
      == "standin: orders.csv, line 3: column id: an earlier export gave this value a different owner, or none. "
        + "To move its dates with the new owner's, add --accept-new-owners\n"
  })
}

test "a refused export doesn't give an order to another customer" with scenarios {
  with_example(() => {
    expect run_command(converting("january", "jan")).exit_code == 0
    write_file("faulty/orders.csv", "id,customer\n50018,C-1001\n")
    write_file("faulty/shipments.csv", "order,arrived\n99999,2026-02-02\n")
    expect run_command(converting("faulty", "feb")).exit_code == 1
    expect run_command(converting("february", "feb")).exit_code == 0
    expect_faithful([("january", "jan"), ("february", "feb")])
  })
}

test "accepting new owners covers one run" with scenarios {
  with_example(() => {
    expect run_command(converting("january", "jan")).exit_code == 0
    write_orders("feb", "50017,C-1002,2026-01-05,19.90\n")
    expect refusal_of(converting("feb", "feb")).contains("--accept-new-owners")
    expect run_command("{converting("feb", "feb")} --accept-new-owners")
      == CommandResult { stdout: "converted orders.csv\ndelivered feb\n" }

    expect refusal_of(converting("january", "jan-again")).contains("--accept-new-owners")
    expect run_command(converting("january", "jan"))
      == CommandResult { stdout: "already delivered jan\n" }

    write_file("plan.csv", marked_plan())
    write_orders("mar", "50017,C-1002,2026-01-05,19.90\n50018,C-1002,2026-03-02,5.00\n")
    write_file("mar/staff.csv", "id,hired\nS-17,2019-06-03\n")
    expect run_command(converting("mar", "mar"))
      == CommandResult { stdout: "converted orders.csv\nconverted staff.csv\ndelivered mar\n" }
  })
}

test "a parcel moves with the customer who has its order now" with scenarios {
  parcels: List<shop.Row> = [shop.Row { id: 1, owner: 1, day: 30 }]
  expect_as_modeled(shop.Model {}, [
    shop.Month { sales: [shop.Row { id: 1, owner: 1, day: 10 }], parcels },
    shop.Month {
      sales: [shop.Row { id: 1, owner: each(0, 1, 2), day: 20 }],
      parcels: [],
      accepts_new_owners: each(false, true),
    },
    shop.Month { sales: [shop.Row { id: 2, owner: 1, day: 40 }], parcels },
  ])
}

test "whatever fails as new owners are accepted, the same command finishes it" with scenarios {
  with_example(() => {
    expect run_command(converting("january", "jan")).exit_code == 0
    write_orders("feb", "50017,C-1002,2026-01-05,19.90\n")
    command = "{converting("feb", "feb")} --accept-new-owners"
    _ = simulate(() => run_command(command))
    expect run_command(command).exit_code == 0
    expect files_in("delivery/feb") == ["delivery/feb/orders.csv"]
    expect refusal_of(converting("january", "jan-again")).contains("--accept-new-owners")
  })
}
