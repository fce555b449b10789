// Reads each host that the program's edits name back in the kind of string that it's meant for.
import ../targets
import ./draws { Draw }
import ./program { Wording, all_output, inventory_for }
import ./worlds { Name }

// The hosts that a report's edits say to use, each with its port.
fn hosts_to_use(printed: Str) -> List<Text> {
  printed.lines().filter_map(line => {
    (before, some(_)) = line.cut_text(" the only host") else return none
    host = try before.cut_last(' ').1
    if host.has(':') { copy host } else { none }
  })
}

// A driver may treat a name specially, so each name that an edit can give takes a turn as
// localhost.
test "a host that an edit names can be used in that kind of string" (draw: Draw) {
  scheme = each("postgres", "mysql", "jdbc:mariadb")
  wording = Wording { scheme, localhost: each(Name.new_db, Name.top) }
  (usual, prepared, _) = all_output(inventory_for(draw.with_direct_strings(), wording))
  for host in hosts_to_use(usual + prepared) {
    expect targets.parse("{scheme}://{host}/shop").endpoints.map(endpoint => "{endpoint}") == [host]
  }
}
