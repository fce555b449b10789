// Which edit a string is given, for each thing that can be wrong with it.
import server/scenarios
import ../drafts { app_with, pg, reader, writer }
import ../main { predict }

with scenarios

test "a string with two faults gets both edits" {
  report = predict(app_with(writer(pg("pg-a/x?targetServerType=secondary")))).stdout
  expect report.contains("""
    Required edits
      app/.env:1 (app): make pg-b:5432 the only host
      app/.env:1 (app): remove target_session_attrs or targetServerType

    Restart order
      1. app at 1h, with its edits
    """)
}

test "a string for another database isn't sent to the new primary" {
  address = each(
    "metrics/x?port=5433",
    "metrics:5433,metrics-b:5433/x",
    "metrics:5433/x?hostaddr=10.0.3.10",
    "metrics:5433,metrics-b/x?target_session_attrs=standby",
  )

  connection = each(writer(pg(address)), reader(pg(address)))
  report = predict(app_with(connection)).stdout
  expect report.contains("app, {connection.role} at app/.env:1: unknown\n")
  expect report.contains("""
    Required edits
      app/.env:1 (app): add its unknown server to the inventory, or take it out of the string, and check again

    Restart order
    """)
}
