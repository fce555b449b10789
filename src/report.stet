// Writes the plan for a person to read.
//
// It's given only the plan, which holds nothing of a connection string but the hosts that lead to
// a database. The inventory has the other hosts too, which could be pieces of a password.
import unicode
import ./plan { Outcome, Plan, Restart }
import ./preparation { Preparation }
import ./switch { Route, Server }
import ./verdicts { Fault, Finding, HostProblem, RestartReason, WrongHosts }

pub fn render(plan: Plan) -> Text {
  databases = plan.databases
  heading = [
    "Switching from {databases.old_primary} to {databases.new_primary}",
    "Times count from when the old primary stops. The standby is promoted and the aliases change at {duration(plan.promotion_seconds)}.",
  ]

  sections = [
    heading.join("\n"),
    section("Services", service_lines(plan)),
    section("Connections", lines_per_finding(plan, connection_lines)),
    section("Required edits", lines_per_finding(plan, edit_lines)),
    section("Restart order", restart_lines(plan)),
    closing(plan),
  ]

  sections.join("\n\n") + "\n"
}

pub fn render_preparation(prepared: Preparation) -> Text {
  ttl_lines =
    prepared.lowered_ttls.map(ttl => "{ttl.alias}: from {duration(ttl.from)} to {duration(ttl.to)}")
  left_lines = prepared.left.map(((service, obstacle)) => "{service}: {obstacle.reason}")
  sections = [
    section("TTLs to lower beforehand", ttl_lines),
    section("Edits to make beforehand", lines_per_finding(prepared.beforehand, edit_lines)),
    section("Restarts to make beforehand", restart_lines(prepared.beforehand)),
    section("Edits left for the switch", left_lines),
    when_to_begin(prepared),
    render(prepared.at_switch),
  ]

  sections.join("\n\n")
}

fn when_to_begin(prepared: Preparation) -> Text {
  seconds = prepared.wait_seconds() else return "There is nothing to do beforehand."
  "Begin the switch no sooner than {duration(seconds)} after starting these steps."
}

fn section(title: Str, lines: [Text]) -> Text {
  if lines.is_empty() { "{title}\n  none" } else { "{title}\n  {lines.join("\n  ")}" }
}

fn duration(seconds: Int) -> Text {
  units = [(seconds / 3600, "h"), (seconds / 60 % 60, "m"), (seconds % 60, "s")]
  parts = units.filter(((count, _)) => count > 0).map(((count, unit)) => "{count}{unit}")
  if parts.is_empty() { "0s" } else { parts.join("") }
}

fn service_lines(plan: Plan) -> List<Text> {
  if plan.outcomes.is_empty() { return [] }
  var rows: List<List<Text>> = [["SERVICE", "PREDICTION", "INTERRUPTION"]]
  for name, outcome in plan.outcomes {
    rows.push([name, outcome.verdict.title, interruption(outcome)])
  }

  unicode.format_table(rows, []).lines().map(line => copy line)
}

fn interruption(outcome: Outcome) -> Text {
  var text = if outcome.back_at == 0 { "none" } else { "up to {duration(outcome.back_at)}" }
  if outcome.needs_edits() { text += ", once edited" }
  if not outcome.waits_for.is_empty() { text += " (needs {outcome.waits_for.join(", ")})" }
  text
}

fn lines_per_finding(plan: Plan, lines_for: fn(Str, Finding) -> List<Text>) -> List<Text> {
  var lines = List<Text>()
  for service, outcome in plan.outcomes {
    for finding in outcome.findings { lines += lines_for(service, finding) }
  }

  lines
}

fn connection_lines(service: Str, finding: Finding) -> List<Text> {
  var lines: List<Text> = [
    "{service}, {finding.role} at {finding.location}: {finding.verdict.title}",
  ]
  for at, route in finding.routes.dialed { lines.push("  host {at + 1}{route_text(route)}") }
  for route in finding.routes.overridden { lines.push("  overridden host{route_text(route)}") }
  for fault in finding.faults { lines.push("  {explain(fault)}") }
  if finding.strays {
    lines.push("  It may stay connected to a server that isn't stopped.")
  }

  if finding.restart_reason is some(reason) { lines.push("  {explain_restart(reason)}") }
  if finding.keeps_way_to_old_primary() {
    lines.push("  It may read stale data if the old primary comes back.")
  }

  lines
}

fn route_text(route: Route) -> Text {
  endpoint =
    route.endpoint else return ": its address or port isn't one of the inventory's databases"
  var text = ", {endpoint}: {either(route.before)}"
  if route.after != route.before { text += ", then {either(route.after)}" }
  if route.staleness.longest() is some(seconds) { text += " (remembered for {duration(seconds)})" }
  text
}

fn either(servers: [Server]) -> Text { servers.map(server => server.title).join(" or ") }

fn explain(fault: Fault) -> Str {
  match fault {
    :unparsed(_) => "The string can't be parsed, so none of it is shown."
    :wrong_hosts(wrong) => explain_hosts(wrong.problem)
    :unknown_beside_other => explain_hosts(:unknown_server)
    :refuses_primary => "It only accepts a standby, so it will refuse the new primary."
  }
}

table explain_hosts(problem: HostProblem) -> Str {
  :left_on_old      => "It leads to the old primary, and not to the new one."
  :falls_back       => "It can fall back to the old primary."
  :other_database   => "It can end up on another database."
  :unknown_server   => "An unknown server could be the old primary under another name."
  :driver_dependent => "A driver that ignores the query option dials the overridden host."
}

table explain_restart(reason: RestartReason) -> Str {
  :never_reconnects => "The service doesn't reconnect by itself."
  :keeps_answers    => "The service keeps an alias's old answer forever."
}

fn edit_lines(service: Str, finding: Finding) -> List<Text> {
  finding.faults.map(fault => "{finding.location} ({service}): {remedy(fault)}")
}

fn remedy(fault: Fault) -> Text {
  match fault {
    :unparsed(problem) => "{problem.remedy}, and check again"
    :unknown_beside_other =>
      "add its unknown server to the inventory, or take it out of the string, and check again"
    :refuses_primary => "remove target_session_attrs or targetServerType"
    :wrong_hosts(wrong) => hosts_remedy(wrong)
  }
}

fn hosts_remedy(wrong: WrongHosts) -> Text {
  host = if wrong.needs_ip_address {
    "the new primary's IP address and port"
  } else {
    "{wrong.replacement}"
  }

  var text = "make {host} the only host"
  if wrong.has_override { text += ", with no host, hostaddr or port option" }
  if wrong.needs_ip_address { text += ", and check again" }
  if wrong.problem != :unknown_server { return text }
  "add its unknown server to the inventory, or else {text}"
}

fn restart_lines(plan: Plan) -> List<Text> {
  claim result.size == plan.restarts.size
  claim every at, restart in plan.restarts {
    result[at].starts_with("{at + 1}. {restart.service} at ")
  }

  List.filled_by(plan.restarts.size, at => restart_line(plan, at + 1, plan.restarts[at]))
}

fn restart_line(plan: Plan, number: Int, restart: Restart) -> Text {
  claim result.starts_with("{number}. {restart.service} at ")

  outcome = plan.outcomes[restart.service]
  var line = "{number}. {restart.service} at {duration(restart.at)}"
  if not outcome.waits_for.is_empty() { line += ", after {outcome.waits_for.join(", ")}" }
  if outcome.needs_edits() { line += ", with its edits" }
  line
}

fn closing(plan: Plan) -> Text {
  if plan.finished_at() == 0 { return "No service is interrupted." }
  "Keep the old primary stopped until every service is back, which is expected by {duration(plan.finished_at())}."
}
