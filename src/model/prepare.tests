// A slow model of --prepare, which makes each edit in the inventory itself, with every alias in
// turn.
//
// It doesn't stand alone. To learn how an inventory fares in the switch, it asks the program for
// its usual plan and report, which predictions.tests checks. So it can find a fault in
// preparation.stet or moves.stet, but not one that the program has without --prepare too.
import ../preparation
import ../report
import ./draws { Draw }
import ./program { Wording, inventory_for, plan_for, report_for }
import ./worlds { Name, World }

// A world with the steps beforehand done, and the lines that report them.
data Prepared {
  world: World,
  ttl_lines: List<Text> = [],
  edit_lines: List<Text> = [],
  left_lines: List<Text> = [],
  restarted: List<Int> = [],
  longest_old_ttl: Int = 0,
}

fn Prepared.new(world: World) -> Prepared {
  var prepared = Prepared { world }
  prepared.lower_ttls()
  for at in table_order(world) {
    if prepared.move_edits(at) is some(reason) { prepared.left_lines.push("s{at}: {reason}") }
  }

  prepared
}

// The services in the order of the report's table.
fn table_order(world: World) -> List<Int> {
  plan_for(world).outcomes.keys().map(name => name[1..].to_int() else panic("it's numbered"))
}

fn Prepared.lower_ttls(edit self) {
  for name, alias in copy @world.aliases {
    lowest = alias.lowest_ttl else continue
    if lowest == alias.ttl or not alias.is_changed() { continue }
    @ttl_lines.push("{@world.spelling(name)}: from {alias.ttl}s to {lowest}s")
    @longest_old_ttl = max(@longest_old_ttl, alias.ttl)
    @world.aliases[name].ttl = lowest
  }
}

// Returns the reason if the service's edits are left.
fn Prepared.move_edits(edit self, at: Int) -> Text? {
  world = copy @world
  strings = world.services[at].strings.filter(string => world.needs_edit(string))
  if strings.is_empty() { return none }
  if not strings.all(string => world.can_edit_beforehand(string)) {
    return "one of its edits can't be made beforehand"
  }

  suitable = Name.all.filter(name => world.is_suitable(name))
  if suitable.is_empty() { return "no alias leads from the old primary to the new one" }
  tried = suitable.map(name => (name, plan_for(world.moved(at, name)).outcomes["s{at}"]))
  followed = tried.filter(((_, outcome)) => outcome.restart_at is none)
  (alias, best) =
    followed.min_by(((_, outcome)) => outcome.back_at) else return "it would need a restart anyway"
  unmoved = plan_for(world).outcomes["s{at}"]
  if best.back_at > unmoved.back_at { return "it would be back later" }

  for index, string in world.services[at].strings {
    if not world.needs_edit(string) { continue }
    options = if string.host_option is none {
      ""
    } else {
      ", with no host, hostaddr or port option"
    }

    remedy = "make {world.spelling(alias)}:5432 the only host{options}"
    @edit_lines.push("s{at}/.env:{index + 1} (s{at}): {remedy}")
  }

  @restarted.push(at)
  @world = world.moved(at, alias)
  none
}

fn Prepared.start_of(self, service: Int) -> Int {
  @world.services[service].needs.map(needed => @end_of(needed)).max() else 0
}

fn Prepared.end_of(self, service: Int) -> Int {
  @start_of(service) + (if @restarted.has(service) { @world.services[service].restart } else { 0 })
}

fn Prepared.restart_lines(self) -> List<Text> {
  var lines = List<Text>()
  for at in @restarted.sorted_by(service => @start_of(service)) {
    awaited =
      @world.services[at].needs.filter(needed => @end_of(needed) > 0).map(needed => "s{needed}")
    after = if awaited.is_empty() { "" } else { ", after {awaited.join(", ")}" }
    lines.push("{lines.size + 1}. s{at} at {@start_of(at)}s{after}, with its edits")
  }

  lines
}

fn listed(title: Str, lines: [Text]) -> Text {
  items = if lines.is_empty() { "  none\n" } else { lines.map(line => "  {line}\n").join("") }
  "{title}\n{items}\n"
}

fn Prepared.report(self) -> Text {
  wait = max(@longest_old_ttl, @restarted.map(at => @end_of(at)).max() else 0)
  closing = if @ttl_lines.is_empty() and @edit_lines.is_empty() {
    "There is nothing to do beforehand."
  } else {
    "Begin the switch no sooner than {wait}s after starting these steps."
  }

  listed("TTLs to lower beforehand", @ttl_lines)
    + listed("Edits to make beforehand", @edit_lines)
    + listed("Restarts to make beforehand", @restart_lines())
    + listed("Edits left for the switch", @left_lines)
    + "{closing}\n\n{report_for(@world)}"
}

test "the prepared report is the model's, and has the usual exit code" (draw: Draw) {
  for world in [draw.world(), draw.with_direct_strings()] {
    prepared = preparation.make(inventory_for(world, Wording { password: "hunter2" }))
    expect report.render_preparation(prepared) == Prepared.new(world).report()
    expect prepared.needs_edits == plan_for(world).needs_edits()
  }
}

test "no service's interruption is longer for being prepared" (draw: Draw) {
  for world in [draw.world(), draw.with_direct_strings()] {
    unprepared = plan_for(world)
    for name, outcome in preparation.make(inventory_for(world)).at_switch.outcomes {
      expect outcome.back_at <= unprepared.outcomes[name].back_at
    }
  }
}
