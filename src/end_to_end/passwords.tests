// Neither a report nor a refusal shows anything that could be part of a password.
import json
import server/scenarios { CommandResult }
import ../drafts { app_with, writer }
import ../helpers { Piece, password_of }
import ../main { example, predict, run_tool }
import ../targets { Unparsed }

with scenarios

// Changes to the example that get it refused. Its passwords are all hunter2, bar one.
table Mistake       | from: Str                 | to: Str {
  unknown_field     | `"role"`                  | `"password": "hunter2", "role"`
  missing_field     | `"role": "writer",`       | ""
  repeated_field    | `"role"`                  | `"url": "hunter2", "role"`
  wrong_type        | `"reconnects": true`      | `"reconnects": "hunter2"`
  wrong_role        | `"writer"`                | `"hunter2"`
  no_comma          | `"writer",`               | `"writer"`
  url_as_field      | `"url": "postgres://auth` | `"postgres://auth:hunter2@db": "`
  url_as_primary    | "pg-a.internal:5432"      | "postgres://u:hunter2@db"
  url_as_alias      | "10.0.2.10"               | "postgres://db?password=hunter2"
  url_as_location   | "auth/.env:3"             | "postgres://u:hunter2@db"
  line_as_location  | "auth/.env:3"             | ".env:3:DB_PASS=hunter2"
  url_as_dependency | `["auth"]`                | `["postgres://db?password=hunter2"]`
  repeated_alias    | `"name": "pg-a.internal"` | `"name": "db.internal"`
  alias_loop        | "10.0.1.10"               | "db.internal"
  same_server       | "10.0.2.10"               | "10.0.1.10"
  repeated_service  | `"name": "mailer"`        | `"name": "auth"`
  unlisted_service  | `["auth"]`                | `["login"]`
  service_loop      | `["auth"]`                | `["api"]`
}

fn json_escaped(text: Str) -> Text {
  quoted = json.quote(text)
  quoted[1..quoted.size - 1]
}

// A refusal may give a line and a column, so a mask is as wide as its piece in JSON. Quotes stay,
// since the column that json gives for a name with a quote in it is that quote's.
fn mask(piece: Piece) -> Text {
  if piece == :quote { "\"" } else { "x".repeat(json_escaped(piece.text).char_count()) }
}

test "an unknown host is given by its position" {
  report = predict(app_with(writer("postgres://db,hunter2/x"))).stdout
  expect report.contains("host 2: its address or port isn't one of the inventory's databases")
  expect report.contains("add its unknown server to the inventory, or else make db:5432 the only")
  expect not report.contains("hunter2")
}

test "an unparsed string is shown only by its location" {
  (url, problem) = each(
    ("host=db user=ann password=hunter2", Unparsed.not_a_url),
    ("postgres://ann:[REDACTED]@db/shop", Unparsed.unescaped),
    ("redis://ann:hunter2@db/shop", Unparsed.unknown_scheme),
    ("postgres://db,ann:hunter2/shop", Unparsed.bad_host),
    ("postgres://ann:hunter2@db/shop?hostaddr=new", Unparsed.named_hostaddr),
    ("postgres://ann:hunter2@db/shop?port=1,2", Unparsed.uneven_lists),
    ("postgres://ann:hunter2@db/shop?host=db&host=db", Unparsed.repeated_option),
    ("jdbc:mariadb://db:5432/shop?localSocket=/run/mysqld.sock", Unparsed.set_elsewhere),
    ("mysql://ann:hunter2@db,localhost/shop", Unparsed.mysql_localhost),
    ("postgres://db/shop?password=a&hunter=2", Unparsed.unknown_option),
    ("postgres://db/shop?target_session_attrs=hunter2", Unparsed.unknown_value),
  )

  blank = predict(app_with(writer(""))).stdout
  expect blank.contains("app, writer at app/.env:1: unknown\n")
  expect predict(app_with(writer(url))) == CommandResult {
    exit_code: 1,
    stdout: blank.replace(Unparsed.not_a_url.remedy, problem.remedy),
  }
}

test "a refusal says nothing of a password" (pieces: List<Piece>) {
  password = json_escaped("hunter{password_of(pieces)}")
  masked = json_escaped("xxxxxx{pieces.map(mask).join("")}")
  for mistake in Mistake.all {
    source = example.replace(mistake.from, mistake.to)
    result = run_tool("", source.replace("hunter2", password))
    expect result.exit_code == 2 and result.stdout.is_empty()
    expect result == run_tool("", source.replace("hunter2", masked))
  }
}

test "a refusal doesn't repeat a password that broke the JSON, and looks like a field's name" {
  (start, end) = each((`"`, ""), (`\x`, ""), (`", "`, `": "`), (`"}], "`, `": [{"a": "`))
  word = each("rolex", "urls", "Location1", "named")
  result = run_tool("", example.replace("hunter2", "{start}{word}{end}"))
  expect result.exit_code == 2 and result.stdout.is_empty() and not result.stderr.contains(word)
}

test "a password on the command line isn't repeated" {
  arguments = each(
    "inventory.json postgres://u:hunter2@db",
    "--url=postgres://u:hunter2@db",
    "--url:postgres://u:hunter2@db",
    "-phunter2",
    "--prepare=postgres://u:hunter2@db",
    "--prepare postgres://u:hunter2@db",
  )

  result = run_tool(arguments)
  expect result.exit_code == 2 and result.stdout.is_empty() and not result.stderr.contains("hunter")
}
