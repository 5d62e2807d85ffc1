// Rules 10 and 11 of NOTES.md: stand-ins pass the client's checks, and declarations only grow.
import time
import server/scenarios { CommandResult, run_command, write_file }
import ../models/client
import ../models/delivered
import ./machine { converting, expect_as_modeled, refusal_of, with_example }

const checked_plan = """
  file,column,treatment,group,owner,format,placeholders
  customers.csv,id,identifier,buyer,,C-*,
  customers.csv,email,name,email,,*.com|*.uk|*.co.uk,
  customers.csv,card,luhn,card,,4*|51*,NULL
  customers.csv,iban,iban,account,,,NULL
  orders.csv,id,identifier,purchase,customer,,
  orders.csv,customer,identifier,buyer,,,NULL
  orders.csv,placed,date,,id,,
  """

fn write_checked_january() {
  write_file("plan.csv", checked_plan)
  write_file(
    "jan/customers.csv",
    """
      id,email,card,iban
      C-1001,ann@example.com,4111 1111 1111 1111,DE89 3704 0044 0532 0130 00
      C-1002,bob@example.co.uk,4111111111111112,GB83WEST12345698765432
      C-1003,,NULL,NULL
      """,
  )
  write_file(
    "jan/orders.csv",
    """
      id,customer,placed
      ORD-1,C-1001,2026-01-05
      ORD-2,NULL,2026-01-06
      ORD-2,C-1001,2026-01-07
      ORD-3,NULL,2026-01-08
      ORD-4,,2026-01-09
      """,
  )
}

test "placeholders, fixed parts and check digits reach the delivered files" with scenarios {
  with_example(() => {
    write_checked_january()
    expect run_command(converting("jan", "jan"))
      == CommandResult { stdout: "converted customers.csv\nconverted orders.csv\ndelivered jan\n" }

    [ids, emails, cards, ibans] = ["id", "email", "card", "iban"].map(
      name => delivered.column("jan/customers.csv", name)
    ) else panic("there are four")
    expect ids.all(id => id.starts_with("C-"))
    expect emails[0].ends_with(".com") and emails[1].ends_with(".co.uk")
    expect cards[0].starts_with("4") and cards[1].starts_with("4") and cards[2] == "NULL"
    expect client.is_luhn(cards[0]) and not client.is_luhn(cards[1])
    expect ibans[0].starts_with("DE") and ibans[1].starts_with("GB") and ibans[2] == "NULL"
    expect client.is_iban(ibans[0]) and not client.is_iban(ibans[1])

    expect delivered.column("jan/orders.csv", "customer") == [ids[0], "NULL", ids[0], "NULL", ""]
    days = delivered.column("jan/orders.csv", "placed")
      .filter_map(cell => time.Date.parse(cell)?.day_number())
    expect days == [days[0], days[0] + 1, days[0] + 2, days[3], days[3] + 1]

    write_file("feb/orders.csv", "id,customer,placed\nORD-3,C-1002,2026-01-08\n")
    expect refusal_of(converting("feb", "feb")).contains("--accept-new-owners")
  })
}

test "a later plan may add what the vault's stand-ins obey, and drop nothing" with scenarios {
  with_example(() => {
    write_checked_january()
    expect run_command(converting("jan", "jan")).exit_code == 0
    write_file(
      "mar/orders.csv",
      """
        id,customer,placed
        ORD-5,C-1001,2026-03-02
        ORD-6,VIP-77,2026-03-03
        ORD-7,n/a,2026-03-04
        ORD-1,NULL,2026-03-05
        """,
    )

    write_file("plan.csv", checked_plan.replace("C-*", ""))
    expect refusal_of(converting("mar", "mar"))
      == "standin: the plan drops a placeholder, a pattern or the check digits that an earlier plan "
        + "declared for the group buyer\n"

    write_file("plan.csv", checked_plan.replace("purchase,customer,", "purchase,customer,ORD-*"))
    expect refusal_of(converting("mar", "mar"))
      == "standin: the group purchase has saved values or stand-ins that don't fit what the plan "
        + "now declares. To declare it, start a new vault\n"

    write_file("plan.csv", checked_plan.replace("C-*,", "C-*|VIP-*,n/a"))
    expect run_command(converting("mar", "mar"))
      == CommandResult { stdout: "converted orders.csv\ndelivered mar\n" }
    buyers = delivered.column("mar/orders.csv", "customer")
    expect buyers[0] == delivered.column("jan/customers.csv", "id")[0]
    expect buyers[1].starts_with("VIP-")
      and buyers[1] != "VIP-77"
      and buyers[2..] == ["n/a", "NULL"]
  })
}

test "codes that fill their shape convert, and one that has no stand-in is refused" with scenarios {
  with_example(() => {
    write_checked_january()
    expect run_command(converting("jan", "jan")).exit_code == 0

    // This plan has none of January's groups, so it drops nothing.
    write_file(
      "plan.csv",
      "file,column,treatment,group,format,placeholders\n*,code,luhn,voucher,1*,999\n",
    )
    codes = List.filled_by(900, at => "{100 + at}")
    write_file("full/codes.csv", "code\n{codes.join("\n")}\n")
    expect run_command(converting("full", "full"))
      == CommandResult { stdout: "converted codes.csv\ndelivered full\n" }

    given = delivered.column("full/codes.csv", "code")
    expect given.sorted() == codes
    for at, code in codes {
      expect (given[at] == code) == (code == "999")
      expect given[at].starts_with("1") == code.starts_with("1")
      expect client.is_luhn(given[at]) == client.is_luhn(code)
    }

    write_file("tight/codes.csv", "code\n18\n")
    expect refusal_of(converting("tight", "tight"))
      == "standin: codes.csv, line 2: column code: the group voucher has no stand-in of this shape left\n"
  })
}

test "whatever plans declare, cells pass the client's checks as the real ones did" (
  months: client.Months,
) with scenarios {
  expect_as_modeled(client.Model {}, months)
}
