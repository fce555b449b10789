// Runs the real main on a simulated machine. The tests here are of the command line, and those in
// end_to_end/ use the same helpers for the reports, with a file for each subject.
import server/scenarios { CommandResult, run_command }
import ./drafts { InventoryDraft }

with scenarios

pub const example: Str = embed "../example/inventory.json"
const example_report: Str = embed "../example/report.txt"
const prepared_report: Str = embed "../example/prepared.txt"
const small_example: Str = embed "../example/small.json"
const readme: Str = embed "../README.md"

// Each call gets a new machine, which has the example in inventory.json.
pub fn run_tool(arguments: Str, input: Str = "") -> CommandResult {
  var result = CommandResult {}
  scenarios.run(main, autostart: false, files: [("inventory.json", example)], () => {
    result = run_command(arguments, input)
  })

  result
}

pub fn predict(draft: InventoryDraft) -> CommandResult { run_tool("", draft.json()) }
pub fn prepare(draft: InventoryDraft) -> CommandResult { run_tool("--prepare", draft.json()) }

pub fn printed(exit_code: u8, report: Str) -> CommandResult {
  CommandResult { exit_code, stdout: "{report}\n" }
}

pub fn refusal(message: Str) -> CommandResult {
  CommandResult { exit_code: 2, stderr: "failover: {message}\n" }
}

test "README.md shows the small example and its whole report" {
  result = run_tool("", small_example)
  expect result.exit_code == 1
  expect readme.contains("```json\n{small_example}```")
  expect readme.contains("```text\n{result.stdout}```")
}

test "the example is reported, from a file or from standard input" {
  expected = CommandResult { exit_code: 1, stdout: example_report }
  expect run_tool("inventory.json") == expected and run_tool("", example) == expected
}

test "the example is prepared" {
  expect run_tool("--prepare inventory.json")
    == CommandResult { exit_code: 1, stdout: prepared_report }
}

test "the help says what --prepare doesn't check" {
  help = run_tool("--help").stdout
  expect ["--prepare", "certificates", "disturbs users"].all(words => help.contains(words))
}

test "an inventory with no services has nothing to do" {
  source = `{"old_primary": "a:1", "new_primary": "b:1", "promotion_seconds": 0, "services": []}`
  result = run_tool("", source)
  expect result.exit_code == 0 and result.stdout.ends_with("none\n\nNo service is interrupted.\n")
}

test "an inventory that can't be used exits with 2" {
  expect run_tool("missing") == refusal("can't read the inventory: no such file or folder")
  expect run_tool("postgres://u:hunter2@db/x")
    == refusal("INVENTORY must be a JSON file, and not a URL")
  expect run_tool("", input: "") == refusal("must be JSON, but is empty")
}
