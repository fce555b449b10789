// These tests run the real main on a simulated machine.
import json
import server/scenarios { CommandResult, run_command }
import ./drafts { InventoryDraft }
import ./helpers { Piece, password_of }
import ./targets { Unparsed }

const example: Str = embed "../example/inventory.json"
const example_report: Str = embed "../example/report.txt"
const prepared_report: Str = embed "../example/prepared.txt"

// Each call gets a new machine, which has the example in inventory.json.
pub fn run_tool(arguments: Str, input: Str = "") -> CommandResult {
  var result = CommandResult {}
  scenarios.run(main, autostart: false, files: [("inventory.json", example)], () => {
    result = run_command(arguments, input)
  })

  result
}

pub fn predict(draft: InventoryDraft) -> CommandResult { run_tool("", draft.json()) }

pub fn prepare(draft: InventoryDraft) -> CommandResult { run_tool("--prepare", draft.json()) }

pub fn printed(exit_code: u8, report: Str) -> CommandResult {
  CommandResult { exit_code, stdout: "{report}\n" }
}

fn with_tool(scene: fn()) {
  scenarios.run(main, autostart: false, files: [("inventory.json", example)], scene)
}

// An inventory whose only service has one connection.
fn inventory_with(url: Str, role: Str = "writer", reconnects: Bool = true) -> Text {
  """
    \{"old_primary": "old:5432", "new_primary": "new:5432", "promotion_seconds": 3600,
     "other_databases": ["metrics:5433"],
     "aliases": [\{"name": "db", "before": ["old"], "after": ["new"], "ttl_seconds": 5},
       \{"name": "both", "before": ["old", "new"], "ttl_seconds": 5}],
     "services": [\{"name": "app", "restart_seconds": 1, "reconnects": {reconnects},
       "dns_cache_seconds": 0,
       "connections": [\{"location": ".env:1", "role": "{role}", "url": {json.quote(url)}}]}]}
    """
}

fn run_on(source: Str) -> CommandResult { run_command("", input: source) }

pub fn refusal(message: Str) -> CommandResult {
  CommandResult { exit_code: 2, stderr: "failover: {message}\n" }
}

test "the example is reported, from a file or from standard input" with scenarios {
  with_tool(() => {
    expected = CommandResult { exit_code: 1, stdout: example_report }
    expect run_command("inventory.json") == expected and run_on(example) == expected
  })
}

test "an unknown host is given by its position" with scenarios {
  with_tool(() => {
    report = run_on(inventory_with("postgres://db,hunter2/x")).stdout
    expect report.contains("host 2: its address or port isn't one of the inventory's databases")
    expect report.contains("add its unknown server to the inventory, or else make db:5432 the only")
    expect not report.contains("hunter2")
  })
}

test "a string for another database isn't sent to the new primary" with scenarios {
  address = each(
    "metrics/x?port=5433",
    "metrics:5433,metrics-b:5433/x",
    "metrics:5433/x?hostaddr=10.0.3.10",
    "metrics:5433,metrics-b/x?target_session_attrs=standby",
  )

  role = each("writer", "reader")
  with_tool(() => {
    report = run_on(inventory_with("postgres://{address}", role)).stdout
    expect report.contains("app, {role} at .env:1: unknown\n")
    expect report.contains("""
      Required edits
        .env:1 (app): add its unknown server to the inventory, or take it out of the string, and check again

      Restart order
      """)
  })
}

test "a string with two faults gets both edits" with scenarios {
  with_tool(() => {
    report = run_on(inventory_with("postgres://old/x?targetServerType=secondary")).stdout
    expect report.contains("""
      Required edits
        .env:1 (app): make new:5432 the only host
        .env:1 (app): remove target_session_attrs or targetServerType

      Restart order
        1. app at 1h, with its edits
      """)
  })
}

test "an inventory with no services has nothing to do" with scenarios {
  with_tool(() => {
    result =
      run_on(`{"old_primary": "a:1", "new_primary": "b:1", "promotion_seconds": 0, "services": []}`)
    expect result.exit_code == 0 and result.stdout.ends_with("none\n\nNo service is interrupted.\n")
  })
}

test "an inventory that can't be used exits with 2" with scenarios {
  with_tool(() => {
    expect run_command("missing") == refusal("can't read the inventory: no such file or folder")
    expect run_command("postgres://u:hunter2@db/x")
      == refusal("INVENTORY must be a JSON file, and not a URL")
    expect run_on("") == refusal("must be JSON, but is empty")
  })
}

// Changes to the example that get it refused. Its passwords are all hunter2, bar one.
table Mistake       | from: Str                 | to: Str {
  unknown_field     | `"role"`                  | `"password": "hunter2", "role"`
  missing_field     | `"role": "writer",`       | ""
  repeated_field    | `"role"`                  | `"url": "hunter2", "role"`
  wrong_type        | `"reconnects": true`      | `"reconnects": "hunter2"`
  wrong_role        | `"writer"`                | `"hunter2"`
  no_comma          | `"writer",`               | `"writer"`
  url_as_field      | `"url": "postgres://auth` | `"postgres://auth:hunter2@db": "`
  url_as_primary    | "pg-a.internal:5432"      | "postgres://u:hunter2@db"
  url_as_alias      | "10.0.2.10"               | "postgres://db?password=hunter2"
  url_as_location   | "auth/.env:3"             | "postgres://u:hunter2@db"
  line_as_location  | "auth/.env:3"             | ".env:3:DB_PASS=hunter2"
  url_as_dependency | `["auth"]`                | `["postgres://db?password=hunter2"]`
  repeated_alias    | `"name": "pg-a.internal"` | `"name": "db.internal"`
  alias_loop        | "10.0.1.10"               | "db.internal"
  same_server       | "10.0.2.10"               | "10.0.1.10"
  repeated_service  | `"name": "mailer"`        | `"name": "auth"`
  unlisted_service  | `["auth"]`                | `["login"]`
  service_loop      | `["auth"]`                | `["api"]`
}

fn json_escaped(text: Str) -> Text {
  quoted = json.quote(text)
  quoted[1..quoted.size - 1]
}

// A refusal may give a line and a column, so a mask is as wide as its piece in JSON. Quotes stay,
// since the column that json gives for a name with a quote in it is that quote's.
fn mask(piece: Piece) -> Text {
  if piece == :quote { "\"" } else { "x".repeat(json_escaped(piece.text).char_count()) }
}

test "a refusal says nothing of a password" (pieces: List<Piece>) with scenarios {
  password = json_escaped("hunter{password_of(pieces)}")
  masked = json_escaped("xxxxxx{pieces.map(mask).join("")}")
  with_tool(
    () => for mistake in Mistake.all {
      source = example.replace(mistake.from, mistake.to)
      result = run_on(source.replace("hunter2", password))
      expect result.exit_code == 2 and result.stdout.is_empty()
      expect result == run_on(source.replace("hunter2", masked))
    }
  )
}

test "nor does it if the password broke the JSON, and looks like a field's name" with scenarios {
  (start, end) = each((`"`, ""), (`\x`, ""), (`", "`, `": "`), (`"}], "`, `": [{"a": "`))
  word = each("rolex", "urls", "Location1", "named")
  with_tool(() => {
    result = run_on(example.replace("hunter2", "{start}{word}{end}"))
    expect result.exit_code == 2 and result.stdout.is_empty() and not result.stderr.contains(word)
  })
}

test "a password on the command line isn't repeated" with scenarios {
  arguments = each(
    "inventory.json postgres://u:hunter2@db",
    "--url=postgres://u:hunter2@db",
    "--url:postgres://u:hunter2@db",
    "-phunter2",
    "--prepare=postgres://u:hunter2@db",
    "--prepare postgres://u:hunter2@db",
  )

  with_tool(() => {
    result = run_command(arguments)
    expect result.exit_code == 2
      and result.stdout.is_empty()
      and not result.stderr.contains("hunter")
  })
}

test "an unparsed string is shown only by its location" with scenarios {
  (url, problem) = each(
    ("host=db user=ann password=hunter2", Unparsed.not_a_url),
    ("postgres://ann:[REDACTED]@db/shop", Unparsed.unescaped),
    ("redis://ann:hunter2@db/shop", Unparsed.unknown_scheme),
    ("postgres://db,ann:hunter2/shop", Unparsed.bad_host),
    ("postgres://ann:hunter2@db/shop?hostaddr=new", Unparsed.named_hostaddr),
    ("postgres://ann:hunter2@db/shop?port=1,2", Unparsed.uneven_lists),
    ("postgres://ann:hunter2@db/shop?host=db&host=db", Unparsed.repeated_option),
    ("jdbc:mariadb://db:5432/shop?localSocket=/run/mysqld.sock", Unparsed.set_elsewhere),
    ("mysql://ann:hunter2@db,localhost/shop", Unparsed.mysql_localhost),
    ("postgres://db/shop?password=a&hunter=2", Unparsed.unknown_option),
    ("postgres://db/shop?target_session_attrs=hunter2", Unparsed.unknown_value),
  )

  with_tool(() => {
    blank = run_on(inventory_with("")).stdout
    expect blank.contains("app, writer at .env:1: unknown\n")
    expect run_on(inventory_with(url)) == CommandResult {
      exit_code: 1,
      stdout: blank.replace(Unparsed.not_a_url.remedy, problem.remedy),
    }
  })
}

fn alias_json(name: Str, before: Str, after: Str, ttl_seconds: Int, lowest: Int? = none) -> Text {
  lowest_field = if lowest is some(seconds) { ", \"lowest_ttl_seconds\": {seconds}" } else { "" }
  """
    \{"name": "{name}", "before": ["{before}"], "after": ["{after}"],
     "ttl_seconds": {ttl_seconds}{lowest_field}}
    """
}

data Use { role: Text, url: Text }

fn reader(address: Str) -> Use {
  Use { role: "reader", url: "postgres://app:hunter2@{address}" }
}

fn writer(address: Str) -> Use {
  Use { role: "writer", url: "postgres://app:hunter2@{address}" }
}

const forever: Str = `"forever"`

fn service_json(
  name: Str,
  strings: [Use],
  cache: Str = "0",
  reconnects: Bool = true,
  restart_seconds: Int = 10,
  depends_on: List<Text> = [],
) -> Text {
  connections = List.filled_by(strings.size, at => """
    \{"location": "{name}/.env:{at + 1}", "role": "{strings[at].role}", "url": "{strings[at].url}"}
    """)

  """
    \{"name": "{name}", "depends_on": {json.encode(depends_on)},
     "restart_seconds": {restart_seconds}, "reconnects": {reconnects}, "dns_cache_seconds": {cache},
     "connections": [{connections.join(",")}]}
    """
}

// A switch from the cluster's server a to its server b, which is promoted after 30 seconds.
fn switch_json(cluster: Str, aliases: [Text], services: [Text], others: List<Text> = []) -> Text {
  port = if cluster == "my" { 3306 } else { 5432 }
  """
    \{"old_primary": "{cluster}-a:{port}", "new_primary": "{cluster}-b:{port}",
     "other_databases": {json.encode(others)}, "promotion_seconds": 30,
     "aliases": [{aliases.join(",")}], "services": [{services.join(",")}]}
    """
}

fn expect_report(source: Str, exit_code: u8, report: Str, arguments: Str = "") {
  with_tool(() => {
    expect run_command(arguments, input: source)
      == CommandResult { exit_code, stdout: "{report}\n" }
  })
}

fn expect_prepared(source: Str, exit_code: u8, report: Str) {
  expect_report(source, exit_code, report, "--prepare")
}

test "the example is prepared" with scenarios {
  with_tool(() => {
    expect run_command("--prepare inventory.json")
      == CommandResult { exit_code: 1, stdout: prepared_report }
  })
}

test "the help says what --prepare doesn't check" with scenarios {
  with_tool(() => {
    help = run_command("--help").stdout
    expect ["--prepare", "certificates", "disturbs users"].all(words => help.contains(words))
  })
}

test "a MySQL string isn't moved to localhost, which its client takes for a socket" with scenarios {
  local = alias_json("localhost", "my-a", "my-b", 0)
  mysql = Use { role: "writer", url: "mysql://app:hunter2@my-a/shop" }
  services = [service_json("shop", [mysql]), service_json("blog", [writer("my-a:3306/blog")])]
  with_tool(() => {
    report = run_command("--prepare", input: switch_json("my", [local], services)).stdout
    expect report.contains(
      "beforehand\n  blog/.env:1 (blog): make localhost:3306 the only host\n\n"
    )
    expect report.contains("switch\n  shop: it would need a restart anyway\n")

    source = switch_json("my", [local, alias_json("db", "my-a", "my-b", 5)], services)
    expect run_command("--prepare", input: source).stdout.contains("(shop): make db:3306 the only")
  })
}

fn writer_at(url: Str) -> Use { Use { role: "writer", url } }

test "a MySQL string isn't told to use a new primary at localhost" with scenarios {
  aliases: List<Text> = [`{"name": "localhost", "before": ["127.0.0.1"], "ttl_seconds": 0}`]
  source = switch_json("my", aliases, [
    service_json("web", [writer_at("mysql://app:hunter2@127.0.0.1:3306/shop")]),
    service_json("jobs", [writer_at("jdbc:mariadb://127.0.0.1/shop?port=3306")]),
    service_json("api", [writer_at("mysql://app:hunter2@127.0.0.1:3306,127.0.0.1:3307/shop")]),
    service_json("edited", [writer_at("mysql://app:hunter2@127.0.0.1:3307/shop")]),
  ])

  expect_report(source.replace("my-a", "localhost").replace("my-b:3306", "localhost:3307"), 1, """
    Switching from localhost:3306 to localhost:3307
    Times count from when the old primary stops. The standby is promoted and the aliases change at 30s.

    Services
      SERVICE  PREDICTION    INTERRUPTION
      web      stays behind  up to 40s, once edited
      jobs     stays behind  up to 40s, once edited
      api      stays behind  up to 40s, once edited
      edited   ready         up to 30s

    Connections
      web, writer at web/.env:1: stays behind
        host 1, 127.0.0.1:3306: the old primary
        It leads to the old primary, and not to the new one.
      jobs, writer at jobs/.env:1: stays behind
        host 1, 127.0.0.1:3306: the old primary
        It leads to the old primary, and not to the new one.
      api, writer at api/.env:1: stays behind
        host 1, 127.0.0.1:3306: the old primary
        host 2, 127.0.0.1:3307: the new primary
        It can fall back to the old primary.
      edited, writer at edited/.env:1: ready
        host 1, 127.0.0.1:3307: the new primary

    Required edits
      web/.env:1 (web): make the new primary's IP address and port the only host, and check again
      jobs/.env:1 (jobs): make the new primary's IP address and port the only host, with no host, hostaddr or port option, and check again
      api/.env:1 (api): make 127.0.0.1:3307 the only host

    Restart order
      1. web at 30s, with its edits
      2. jobs at 30s, with its edits
      3. api at 30s, with its edits

    Keep the old primary stopped until every service is back, which is expected by 40s.
    """)
}

test "nor is it with --prepare, though a PostgreSQL string is" with scenarios {
  source = switch_json(
    "my",
    [],
    [
      service_json("web", [writer_at("mysql://app:hunter2@my-a/shop")]),
      service_json("jobs", [writer_at("mysql://app:hunter2@mystery/shop")]),
      service_json("pg", [writer("my-a:3306/shop")]),
    ],
  )

  expect_prepared(source.replace("my-b:3306", "localhost:3307"), 1, """
    TTLs to lower beforehand
      none

    Edits to make beforehand
      none

    Restarts to make beforehand
      none

    Edits left for the switch
      web: no alias leads from the old primary to the new one
      jobs: one of its edits can't be made beforehand
      pg: no alias leads from the old primary to the new one

    There is nothing to do beforehand.

    Switching from my-a:3306 to localhost:3307
    Times count from when the old primary stops. The standby is promoted and the aliases change at 30s.

    Services
      SERVICE  PREDICTION    INTERRUPTION
      web      stays behind  up to 40s, once edited
      jobs     unknown       up to 40s, once edited
      pg       stays behind  up to 40s, once edited

    Connections
      web, writer at web/.env:1: stays behind
        host 1, my-a:3306: the old primary
        It leads to the old primary, and not to the new one.
      jobs, writer at jobs/.env:1: unknown
        host 1: its address or port isn't one of the inventory's databases
        An unknown server could be the old primary under another name.
      pg, writer at pg/.env:1: stays behind
        host 1, my-a:3306: the old primary
        It leads to the old primary, and not to the new one.

    Required edits
      web/.env:1 (web): make the new primary's IP address and port the only host, and check again
      jobs/.env:1 (jobs): add its unknown server to the inventory, or else make the new primary's IP address and port the only host, and check again
      pg/.env:1 (pg): make localhost:3307 the only host

    Restart order
      1. web at 30s, with its edits
      2. jobs at 30s, with its edits
      3. pg at 30s, with its edits

    Keep the old primary stopped until every service is back, which is expected by 40s.
    """)
}
