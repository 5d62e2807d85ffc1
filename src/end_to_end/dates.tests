// Rules 4 and 13 of NOTES.md: whose a date is, and which days must never be moved.
import server/scenarios { run_command, write_file }
import ../models/delivered
import ../models/example { expect_faithful }
import ../models/shop
import ./machine { converting, expect_as_modeled, files_in, refusal_of, with_example }
import ./parcels { deliver_parcels }

test "any months are delivered or refused as a plain model says" (months: shop.Months)
    with scenarios {
  expect_as_modeled(shop.Model {}, months)
}

test "dates stay with their customer, whichever cells a later month leaves empty" with scenarios {
  full: List<shop.Row> = [shop.Row { id: 1, owner: 1, day: 10 }]
  expect_as_modeled(shop.Model {}, [
    shop.Month { sales: full, parcels: full },
    shop.Month {
      sales: [shop.Row { id: each(0, 1), owner: each(0, 1), day: 20 }],
      parcels: [shop.Row { id: each(0, 1), owner: each(0, 1), day: 30 }],
      has_placeholders: each(false, true),
    },
    shop.Month { sales: [], parcels: full },
  ])
}

test "an empty cell and a placeholder are both nobody, and each is copied" with scenarios {
  rows: List<shop.Row> = [shop.Row { id: 0, owner: 0, day: 0 }]
  expect_as_modeled(shop.Model {}, [
    shop.Month { sales: [], parcels: rows },
    shop.Month { sales: [], parcels: rows, has_placeholders: true },
  ])
}

test "a shipment waits for the export that has its order" with scenarios {
  with_example(() => {
    expect run_command(converting("february", "feb")).stderr
      == "standin: shipments-02.csv, line 2: column arrived: no export so far says whose order this is\n"
    expect files_in("delivery") == []
    expect run_command(converting("january", "jan")).exit_code == 0
    expect run_command(converting("february", "feb")).exit_code == 0
    expect_faithful([("january", "jan"), ("february", "feb")])
    expect files_in("vault/staging") == []
  })
}

test "a parcel with no date needn't wait for its order" with scenarios {
  parcels: List<shop.Row> = [shop.Row { id: 0, owner: 1, day: 0, is_undated: true }]
  expect_as_modeled(shop.Model {}, [shop.Month { sales: [], parcels }])
}

test "a parcel with no order moves with the customer that its row names" with scenarios {
  with_example(() => {
    deliver_parcels()
    [customers, guests] =
      delivered.column("jan/orders.csv", "placed") else panic("there are two orders")
    for name in ["packed", "weighed"] {
      expect delivered.column("jan/parcels.csv", name) == [customers, customers, customers, guests]
    }
  })
}

test "a date is refused if a customer's order stands beside nobody's invoice" with scenarios {
  with_example(() => {
    deliver_parcels()
    write_file(
      "bills/invoices.csv",
      "customer,order,invoice,billed\n,501,,2026-01-05\n,501,I-9,2026-01-05\n",
    )
    expect refusal_of(converting("bills", "bills"))
      == "standin: invoices.csv, line 3: column billed: its owner's cell names nobody, and the row's "
        + "other cells disagree about whose date this is\n"
  })
}

test "a placeholder's day stops the run, if the plan has it in another format" with scenarios {
  (format, placeholder, cell) = each(
    ("MM/DD/YYYY", "1/1/1900", "01/01/1900"),
    ("", "1/1/1900", "1900-01-01"),
    ("DD/MM/YYYY", "1900-01-01 00:00:00", "01/01/1900 00:00:00"),
  )
  with_example(() => {
    write_file(
      "plan.csv",
      """
        file,column,treatment,group,owner,format,placeholders
        customers.csv,id,identifier,buyer,,,
        customers.csv,born,date,,id,{format},{placeholder}
        """,
    )
    write_file("people/customers.csv", "id,born\nC-1,{cell}\nC-2,02/29/1984\n")
    expect refusal_of(converting("people", "people"))
      == "standin: customers.csv, line 2: column born: this is a placeholder's day, written another "
        + "way. Declare it as it's written\n"
  })
}
