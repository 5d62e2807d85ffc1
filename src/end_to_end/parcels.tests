// A first month with three levels of owners, for the tests of dates and of plans.
import server/scenarios { CommandResult, run_command, write_file }
import ./machine { converting }

const parcel_plan = """
  file,column,treatment,group,owner,format,placeholders
  orders.csv,id,identifier,purchase,customer,,
  orders.csv,customer,identifier,buyer,,,
  orders.csv,placed,date,,customer,,
  shipments.csv,order,identifier,purchase,,,
  shipments.csv,arrived,date,,order,,
  parcels.csv,customer,identifier,buyer,,,
  parcels.csv,order,identifier,purchase,customer,,
  parcels.csv,parcel,identifier,parcel,order,,
  parcels.csv,packed,date,,order,,
  parcels.csv,weighed,date,,parcel,,
  invoices.csv,customer,identifier,buyer,,,
  invoices.csv,order,identifier,purchase,customer,,
  invoices.csv,invoice,identifier,invoice,customer,,
  invoices.csv,billed,date,,customer,,
  """

pub fn deliver_parcels() {
  write_file("plan.csv", parcel_plan)
  write_file("jan/orders.csv", "id,customer,placed\n501,C-1,2026-01-05\n502,,2026-01-05\n")
  write_file(
    "jan/parcels.csv",
    """
      customer,order,parcel,packed,weighed
      C-1,501,P-1,2026-01-05,2026-01-05
      C-1,,,2026-01-05,2026-01-05
      C-1,,P-2,2026-01-05,2026-01-05
      ,,P-3,2026-01-05,2026-01-05
      """,
  )
  expect run_command(converting("jan", "jan"))
    == CommandResult { stdout: "converted orders.csv\nconverted parcels.csv\ndelivered jan\n" }
}
