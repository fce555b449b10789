// These tests run the real main on a simulated machine.
import json
import server/scenarios { CommandResult, run_command }

const example: Str = embed "../example/inventory.json"
const example_report: Str = embed "../example/report.txt"

fn with_tool(scene: fn()) {
  scenarios.run(main, autostart: false, files: [("inventory.json", example)], scene)
}

// An inventory whose only service has one connection.
fn inventory_with(url: Str, role: Str = "writer", reconnects: Bool = true) -> Text {
  """
    \{"old_primary": "old:5432", "new_primary": "new:5432", "promotion_seconds": 3600,
     "aliases": [\{"name": "db", "before": ["old"], "after": ["new"], "ttl_seconds": 5}],
     "services": [\{"name": "app", "restart_seconds": 1, "reconnects": {reconnects},
       "dns_cache_seconds": 0,
       "connections": [\{"location": ".env:1", "role": "{role}", "url": {json.quote(url)}}]}]}
    """
}

fn run_on(source: Str) -> CommandResult { run_command("", input: source) }

fn refusal(message: Str) -> CommandResult {
  CommandResult { exit_code: 2, stderr: "failover: {message}\n" }
}

test "the example is reported, from a file or from standard input" with scenarios {
  with_tool(() => {
    expected = CommandResult { exit_code: 1, stdout: example_report }
    expect run_command("inventory.json") == expected and run_on(example) == expected
  })
}

test "restarts alone exit with 0" with scenarios {
  with_tool(() => {
    result = run_on(inventory_with("postgres://db/x", reconnects: false))
    expect result.exit_code == 0
    expect result.stdout.contains("Required edits\n  none\n\nRestart order\n  1. app at 1h5s\n")
  })
}

test "a reader that can fall back is warned" with scenarios {
  with_tool(() => {
    result = run_on(inventory_with("postgres://old,new/x", role: "reader"))
    expect result.exit_code == 0 and result.stdout.contains("It may read stale data")
  })
}

test "an unknown host is given by its position" with scenarios {
  with_tool(() => {
    report = run_on(inventory_with("postgres://db,hunter2/x")).stdout
    expect report.contains("host 2: its address or port isn't one of the inventory's databases")
    expect report.contains("add its unknown server to the inventory, or else make db:5432 the only")
    expect not report.contains("hunter2")
  })
}

test "an inventory with no services has nothing to do" with scenarios {
  with_tool(() => {
    result =
      run_on(`{"old_primary": "a:1", "new_primary": "b:1", "promotion_seconds": 0, "services": []}`)
    expect result.exit_code == 0 and result.stdout.ends_with("none\n\nNo service is interrupted.\n")
  })
}

test "an inventory that can't be used exits with 2" with scenarios {
  with_tool(() => {
    expect run_command("missing") == refusal("can't read the inventory: no such file or folder")
    expect run_command("postgres://u:hunter2@db/x")
      == refusal("INVENTORY must be a JSON file, and not a URL")
    expect run_on("") == refusal("must be JSON, but is empty")
  })
}
