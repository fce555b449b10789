// Compares whole inventories, from JSON to the plan, with a slow model of the switch. The model
// tries every lookup at every second, and calls none of the program's code.
import ./drafts { AliasDraft, ConnectionDraft, InventoryDraft }
import ./helpers { Piece, password_of }
import ./inventory
import ./plan { Plan }
import ./preparation
import ./report
import ./targets

// The first three are aliases. Each only points to the names after it, so there are no loops.
type Name = top | middle | low | old_db | new_db | metrics | archive | stranger

const max_seconds = 6
type Seconds = Int where 0 <= it <= max_seconds

// Moments, in seconds from when the aliases change.
const today = -1
const all_expired = max_seconds + 1
const long_after = 1000

data Alias {
  before: List<Name>,
  after: List<Name>,
  ttl: Seconds,
  lowest_ttl: Seconds?,
  is_floating: Bool,
}

fn Alias.is_changed(self) -> Bool { @before != @after }

type Quirk = plain | wants_standby | uses_socket
data Connection { is_writer: Bool, in_url: List<Name>, host_option: Name?, quirk: Quirk }

data Service {
  strings: List<Connection>,

  // The positions of the services that it depends on, which come before it.
  needs: List<Int>,
  restart: Seconds,
  reconnects: Bool,

  // It's none for forever.
  cache: Seconds?,
}

data World { promotion: Seconds, aliases: Map<Name, Alias>, services: List<Service> }

// What a test's parameter is generated as. A Roll makes a choice whose cases have unequal odds.
type Roll = Int where 0 <= it <= 12

data Draw {
  promotion: Seconds,
  aliases: [AliasDraw; 3],
  services: [ServiceDraw; 4],

  // If this is an alias, it usually moves between the other databases, and not the primaries.
  bystander: Name,
}

data AliasDraw {
  before: Roll,
  after: Roll,
  also_after: Roll?,
  ttl: Seconds,
  lowest_ttl: Seconds?,
  is_floating: Bool,
}

data ServiceDraw {
  strings: [ConnectionDraw?; 2],
  needs: [Bool; 3],
  restart: Seconds,
  reconnects: Bool,
  cache: Seconds?,
  nudge: Roll,
}

data ConnectionDraw { is_writer: Bool, first: Name, second: Name?, host_option: Name?, quirk: Roll }

// A low roll picks one of the names after the alias. The others give its usual answer, or few
// connections would be ready.
fn answer_for(alias: Name, roll: Roll, usual: Name) -> Name {
  Name.all[Int(alias) + 1..].get(roll) else usual
}

// Generated numbers lean toward the ends of their range, so the rare cases are in the middle.
table quirk_for(roll: Roll) -> Quirk {
  5    => :wants_standby
  6    => :uses_socket
  else => :plain
}

// How far a service is changed so that --prepare can move it. Each step includes those before it.
type Nudge = untouched | dials_old_primary | reconnects | has_one_string

table nudge_for(roll: Roll) -> Nudge {
  0..=1 => :untouched
  2..=3 => :dials_old_primary
  4..=8 => :reconnects
  else  => :has_one_string
}

fn Nudge.includes(self, step: Nudge) -> Bool { Int(self) >= Int(step) }

fn AliasDraw.alias(self, name: Name, is_bystander: Bool) -> Alias {
  (from, to) = if is_bystander { (Name.metrics, Name.archive) } else { (Name.old_db, Name.new_db) }
  var after: List<Name> = [answer_for(name, @after, to)]
  if @also_after is some(roll) { after.push_unique(answer_for(name, roll, to)) }
  Alias {
    before: [answer_for(name, @before, from)],
    after,
    ttl: @ttl,
    lowest_ttl: @lowest_ttl.map(lowest => min(lowest, @ttl)),
    is_floating: @is_floating,
  }
}

fn ConnectionDraw.connection(self) -> Connection {
  Connection {
    is_writer: @is_writer,
    in_url: [some(@first), @second].filter_map(name => name),
    host_option: @host_option,
    quirk: quirk_for(@quirk),
  }
}

fn ServiceDraw.service(self, position: Int) -> Service {
  Service {
    strings: @strings.filter_map(string => string?.connection()),
    needs: List.filled_by(position, at => at).filter(earlier => @needs[earlier]),
    restart: @restart,
    reconnects: @reconnects,
    cache: @cache,
  }
}

fn Draw.world(self) -> World {
  var aliases = Map<Name, Alias>()
  for at, drawn in @aliases {
    name = Name.all[at]
    aliases[name] = drawn.alias(name, is_bystander: name == @bystander)
  }

  services = List.filled_by(@services.size, at => @services[at].service(at))
  World { promotion: @promotion, aliases, services }
}

// Few random aliases leave a route that goes on to change, so here the top one leaves the middle
// one for the database that both led to.
fn Draw.with_abandoned_route(self) -> World {
  var world = @world()
  world.aliases[:top].before = [:middle]
  world.aliases[:top].after = [:metrics]
  world.aliases[:middle].before = [:metrics]
  world
}

// Few random services can be moved, so here most reconnect, and begin with the old primary's name.
fn Draw.with_direct_strings(self) -> World {
  var world = @world()
  for at, drawn in @services {
    nudge = nudge_for(drawn.nudge)
    edit service = world.services[at]
    if nudge.includes(:dials_old_primary) and not service.strings.is_empty() {
      service.strings[0] = service.strings[0].with_only(:old_db)
    }

    if nudge.includes(:reconnects) { service.reconnects = true }
    if nudge.includes(:has_one_string) { service.strings.truncate(1) }
  }

  world
}

// Every machine that a lookup may give, this long after the aliases changed. The answer for a
// name may have been given `cached` seconds earlier.
fn World.lookup(self, name: Name, elapsed: Int, cached: Int = 0) -> Set<Name> {
  alias = @aliases.get(name) else return Set.of([name])
  given_at = if alias.is_floating { elapsed } else { elapsed - cached }
  var answers = List<Name>()
  if given_at >= 0 { answers += alias.after }
  if given_at < alias.ttl { answers += alias.before }
  Set.of(answers.flat_map(answer => @lookup(answer, elapsed, cached).keys()))
}

fn World.ends(self, names: [Name], elapsed: Int) -> Set<Name> {
  Set.of(names.flat_map(name => @lookup(name, elapsed).keys()))
}

fn Connection.dialed(self) -> List<Name> {
  if @host_option is some(name) { [name] } else { @in_url }
}

fn Connection.named(self) -> List<Name> { @in_url + @dialed() }

fn World.is_elsewhere(self, string: Connection) -> Bool {
  string.quirk != :uses_socket and [today, long_after].all(elapsed => {
    @ends(string.named(), elapsed).all(machine => machine is :metrics | :archive)
  })
}

fn World.works(self, string: Connection, elapsed: Int) -> Bool {
  if string.quirk != :plain { return false }
  if string.is_writer {
    return @ends(string.named(), elapsed) == Set.of([Name.new_db])
  }

  // Its driver may or may not obey the option.
  if string.host_option is not none {
    return string.named().all(name => @lookup(name, elapsed).has(:new_db))
  }

  @ends(string.dialed(), elapsed).has(:new_db)
}

fn World.spelling(self, name: Name) -> Text {
  if @aliases.get(name)?.is_floating == true { "10.0.0.{Int(name)}" } else { "{name}" }
}

// How a World is written as an inventory. Apart from the scheme and localhost, none of this should
// change its report.
data Wording {
  scheme: Text = "postgres",
  password: Text = "plain",

  // The option that has the password. If it's none, that goes before the @.
  password_option: Text? = none,
  ignored_options: List<Text>? = none,

  // A name that's listed as localhost. The strings keep the usual name, or MySQL's wouldn't be
  // parsed.
  localhost: Name? = none,
}

fn Wording.listed_name(self, world: World, name: Name) -> Text {
  if name == @localhost { "localhost" } else { world.spelling(name) }
}

fn Wording.connection(self, world: World, string: Connection) -> ConnectionDraft {
  user = if @password_option is none { "app:{@password}@" } else { "" }
  hosts = string.in_url.map(name => "{world.spelling(name)}:5432")
  var options = List<Text>()
  if @password_option is some(name) { options.push("{name}={@password}") }

  // One port then serves the option's host, however many the URL has.
  if string.host_option is some(name) { options.push("host={world.spelling(name)}&port=5432") }
  match string.quirk {
    :plain => {}
    :wants_standby => options.push("target_session_attrs=standby")
    :uses_socket => options.push("localSocket=/run/db")
  }

  query = if options.is_empty() { "" } else { "?{options.join("&")}" }
  url = "{@scheme}://{user}{hosts.join(",")}/shop{query}"
  if string.is_writer { drafts.writer(url) } else { drafts.reader(url) }
}

fn Wording.draft(self, world: World) -> InventoryDraft {
  aliases = world.aliases.map((name, alias) => AliasDraft {
    name: @listed_name(world, name),
    before: alias.before.map(answer => @listed_name(world, answer)),
    after: alias.after.map(answer => @listed_name(world, answer)),
    ttl_seconds: alias.ttl,
    lowest_ttl_seconds: alias.lowest_ttl,
  })

  services = List.filled_by(world.services.size, at => {
    service = world.services[at]
    drafts.service(
      "s{at}",
      service.strings.map(string => @connection(world, string)),
      cache: if service.cache is some(seconds) { :seconds(seconds) } else { :forever },
      reconnects: service.reconnects,
      restart_seconds: service.restart,
      depends_on: service.needs.map(needed => "s{needed}"),
    )
  })

  InventoryDraft {
    old_primary: "{@listed_name(world, :old_db)}:5432",
    new_primary: "{@listed_name(world, :new_db)}:5432",
    other_databases: ["metrics:5432", "archive:5432"],
    promotion_seconds: world.promotion,
    aliases,
    ignored_options: @ignored_options,

    // Dependencies are listed last, so that the services have to be sorted.
    services: services.reversed(),
  }
}

fn inventory_for(world: World, wording: Wording = Wording {}) -> inventory.Inventory {
  inventory.parse(wording.draft(world).json())
}

fn World.plan(self) -> Plan { plan.make(inventory_for(self)) }

fn World.report(self, password: Str, option: Text? = none) -> Text {
  report.render(plan.make(inventory_for(self, Wording { password, password_option: option })))
}

test "edits are required for just the strings that don't work in the end" (draw: Draw) {
  world = draw.world()
  predicted = world.plan()
  for at, service in world.services {
    outcome = predicted.outcomes["s{at}"]
    for index, string in service.strings {
      finding = outcome.findings[index]
      expect (finding.verdict == :unaffected) == world.is_elsewhere(string)
      expect finding.faults.is_empty()
        == (world.is_elsewhere(string) or world.works(string, long_after))
      if string.is_writer and world.ends(string.named(), long_after).has(:old_db) {
        expect outcome.verdict is :unknown | :stays_behind
      }
    }
  }
}

// Only the old primary closes its connections, so one that's made to any other server may last.
test "a ready service can't be left on a server that its string no longer leads to" (draw: Draw) {
  world = draw.world()
  predicted = world.plan()
  for at, service in world.services {
    for index, string in service.strings {
      if predicted.outcomes["s{at}"].findings[index].verdict != :ready { continue }
      in_the_end = world.ends(string.named(), long_after)
      for elapsed in today..=all_expired {
        for machine in world.ends(string.named(), elapsed) {
          expect machine is :old_db | :new_db or in_the_end.has(machine)
        }
      }
    }
  }
}

// The world once the required edits are made. A socket may be replaced by any name.
fn World.edited(self, socket_replacement: Name) -> World { @edited_as(@plan(), socket_replacement) }

fn World.edited_as(self, predicted: Plan, socket_replacement: Name) -> World {
  var world = copy self
  for at, service in @services {
    for index in 0..service.strings.size {
      edit string = world.services[at].strings[index]
      for fault in predicted.outcomes["s{at}"].findings[index].faults {
        string = match fault {
          :refuses_primary => Connection { ..string, quirk: :plain }
          :unknown_beside_other => string.with_only(
            string.named().first_where(name => @is_elsewhere(string.with_only(name))) else :metrics
          )
          :unparsed(_) => Connection { ..string.with_only(socket_replacement), quirk: :plain }
          :wrong_hosts(wrong) => string.with_only(
            Name.all.first_where(name => @spelling(name) == wrong.replacement.host.name)
              else panic("it's one of the names")
          )
        }
      }
    }
  }

  world
}

fn Connection.with_only(self, name: Name) -> Connection {
  Connection { ..self, in_url: [name], host_option: none }
}

// What a lookup may give at any second, from today until every old answer has expired.
fn World.ever_given(self, name: Name) -> List<Set<Name>> {
  var given = List<Set<Name>>()
  for elapsed in today..=all_expired { given.push(@lookup(name, elapsed)) }
  given
}

fn World.expect_no_old_answers(self, predicted: Plan, socket_replacement: Name) {
  for at, service in @edited_as(predicted, socket_replacement).services {
    outcome = predicted.outcomes["s{at}"]
    for string in service.strings {
      for name in string.named() {
        in_the_end = @lookup(name, long_after)
        if @ever_given(name).all(machines => machines == in_the_end) { continue }

        var cached = 0
        if outcome.restart_at is none {
          // It never looks another database's name up again, and stays where it was.
          if service.cache is none and @changing([name]).any(alias => not alias.is_floating) {
            expect @is_elsewhere(string)
            continue
          }

          expect service.reconnects or @is_elsewhere(string)
          cached = service.cache else 0
        }

        elapsed = (outcome.restart_at else outcome.back_at) - @promotion
        for later in 0..=all_expired { expect @lookup(name, elapsed + later, cached) == in_the_end }
      }
    }
  }
}

// Many more services get by without a restart once the edits are made, so that's tried too.
test "no service is given an old answer once it has restarted or is said to be back" (
  draw: Draw,
  socket_replacement: Name,
) {
  world = draw.world()
  for tried in [world, world.edited(:new_db)] {
    tried.expect_no_old_answers(tried.plan(), socket_replacement)
  }
}

// The aliases that change, among those that the names lead through after the switch.
fn World.changing(self, names: [Name]) -> List<Alias> {
  var found = List<Alias>()
  for name in names {
    alias = @aliases.get(name) else continue
    if alias.is_changed() { found.push(alias) }
    found += @changing(alias.after)
  }

  found
}

// Every machine that a mix of old and new answers may give, whatever their TTLs.
fn World.mixed_lookup(self, name: Name) -> List<Name> {
  alias = @aliases.get(name) else return [name]
  (alias.before + alias.after).flat_map(answer => @mixed_lookup(answer))
}

// The new primary is only a fair place to be left for a string that's meant to follow the switch.
fn World.strays(self, string: Connection) -> Bool {
  string.named().any(name => @mixed_lookup(name).any(machine => {
    is_fair = machine == :old_db or (machine == :new_db and not @is_elsewhere(string))
    not is_fair and not @lookup(name, long_after).has(machine)
  }))
}

// The switch closes no connection to the standby or to another database.
fn World.stays_connected(self, string: Connection) -> Bool {
  @changing(string.named()).is_empty()
    and @ends(string.named(), today).all(machine => machine is :new_db | :metrics | :archive)
}

fn World.must_restart(self, service: Service, string: Connection) -> Bool {
  @strays(string)
    or not (service.reconnects or @stays_connected(string))
    or (service.cache is none and @changing(string.named()).any(alias => not alias.is_floating))
}

// When a service that isn't restarted has all its connections back.
fn World.reconnected_at(self, service: Service) -> Int {
  is_interrupted = service.strings.any(string => {
    not @is_elsewhere(string) and (string.is_writer or not @stays_connected(string))
  })

  var latest: Int = if is_interrupted { @promotion } else { 0 }
  for alias in @changing(service.strings.flat_map(string => string.named())) {
    expires_at = @promotion + alias.ttl
    if is_interrupted or alias.is_floating { latest = max(latest, expires_at) }
    if not alias.is_floating and service.cache is some(cached) {
      latest = max(latest, expires_at + cached)
    }
  }

  latest
}

fn World.expect_no_needless_delay(self) {
  predicted = @plan()
  for at, service in @services {
    outcome = predicted.outcomes["s{at}"]
    for index, string in service.strings {
      if not @works(string, long_after) { continue }
      expect outcome.findings[index].verdict
        == if @must_restart(service, string) { :needs_restart } else { :ready }
    }

    if outcome.restart_at is none {
      needed_at =
        @services[at].needs.map(needed => predicted.outcomes["s{needed}"].back_at).max() else 0
      expect outcome.back_at == max(@reconnected_at(service), needed_at)
    }
  }
}

test "a service restarts or waits just as much as the rules ask" (draw: Draw) {
  world = draw.world()
  world.expect_no_needless_delay()
  world.edited(:new_db).expect_no_needless_delay()
}

fn World.depends(self, service: Int, other: Int) -> Bool {
  @services[service].needs.any(needed => needed == other or @depends(needed, other))
}

test "a service restarts after all that it depends on, directly or not" (draw: Draw) {
  world = draw.world()
  predicted = world.plan()
  order = predicted.restarts.map(restart => copy restart.service)
  for at in 0..world.services.size {
    outcome = predicted.outcomes["s{at}"]
    expect order.has("s{at}") == (outcome.verdict is :needs_restart | :unknown | :stays_behind)
    for other in 0..world.services.size {
      if not world.depends(at, other) { continue }
      needed = predicted.outcomes["s{other}"]
      expect outcome.back_at >= needed.back_at
      if outcome.restart_at is some(start) { expect start >= needed.back_at }
      if order.find("s{at}") is some(position) { expect not order[position..].has("s{other}") }
    }
  }
}

// No time in a World reaches a minute, so each is printed in seconds.
test "the printed list is numbered, and in order of time" (draw: Draw) {
  world = draw.world()
  restarts = world.plan().restarts
  expect restarts.map(restart => restart.at).is_sorted()
  var lines = if restarts.is_empty() { "  none\n" } else { "" }
  for at, restart in restarts { lines += "  {at + 1}. {restart.service} at {restart.at}s\n" }
  (_, some(rest)) =
    world.report("plain").cut_text("\nRestart order\n") else panic("it has that section")
  expect rest.cut_text("\n\n").0.lines().map(line => "{line.cut(',').0}\n").join("") == lines
}

// For each service, whether each of its strings has this warning in the report.
fn World.warned(self, warning: Str) -> List<List<Bool>> {
  (_, some(rest)) = @report("plain").cut_text("\nConnections\n") else panic("it has that section")

  // Each string's lines begin with its service's name.
  printed = "\n{rest.cut_text("\n\n").0}".split_text("\n  s").list()
  List.filled_by(@services.size, at => {
    printed.filter(block => block.starts_with("{at}, ")).map(block => block.contains(warning))
  })
}

test "a string is warned about just if it will be left with a way to the old primary" (draw: Draw) {
  world = draw.world()
  warned = world.warned("It may read stale data")
  for at, service in world.edited(:new_db).services {
    expect warned[at]
      == service.strings.map(string => world.ends(string.named(), long_after).has(:old_db))
  }
}

test "one that needs no edit is warned about just if it can be left on a running server" (
  draw: Draw,
) {
  for world in [draw.world(), draw.with_abandoned_route()] {
    warned = world.warned("It may stay connected to a server that isn't stopped.")
    for at, service in world.services {
      expect warned[at] == service.strings.map(string => {
        (world.is_elsewhere(string) or world.works(string, long_after)) and world.strays(string)
      })
    }
  }
}

test "making the edits leaves none to make" (draw: Draw) {
  world = draw.world()
  expect not world.edited(:new_db).plan().needs_edits()
}

test "the report says nothing of a password, but whether it can be parsed" (
  draw: Draw,
  pieces: List<Piece>,
) {
  world = draw.world()
  printed = world.report(password_of(pieces))
  must_be_escaped = pieces.any(piece => {
    piece is :at | :slash | :question | :hash | :percent | :open | :close | :newline | :wide_at
  })

  expect printed == world.report(if must_be_escaped { "#" } else { "plain" })
}

test "nor does it say more of a password in an option" (draw: Draw, pieces: List<Piece>) {
  world = draw.world()
  option = each("password", "sslPassword")
  printed = world.report(password_of(pieces), option)
  expect not printed.contains("hunter")
  if pieces.any(piece => piece is :at | :hash | :percent | :newline) {
    expect printed == world.report("#")
  } else {
    // To a driver, too, the password ends at an & and more options follow.
    end = pieces.find(:ampersand) else pieces.size
    expect printed == world.report("plain{password_of(pieces[end..])}", option)
  }
}

test "an escaped password makes no difference, wherever it is" (draw: Draw, password: Text) {
  world = draw.world()
  expected = world.report("plain")
  expect world.report(password.percent_encode()) == expected
  expect world.report(password.percent_encode(), "password") == expected
}

// The model of --prepare makes each edit in the inventory itself, and asks for the usual plan.
data Prepared {
  world: World,
  ttl_lines: List<Text> = [],
  edit_lines: List<Text> = [],
  left_lines: List<Text> = [],
  restarted: List<Int> = [],
  longest_old_ttl: Int = 0,
}

fn World.needs_edit(self, string: Connection) -> Bool {
  not @is_elsewhere(string) and not @works(string, long_after)
}

fn World.can_edit_beforehand(self, string: Connection) -> Bool {
  machines = @ends(string.named(), today).union(@ends(string.named(), long_after))
  string.quirk == :plain
    and machines.all(machine => machine is :old_db | :new_db)
    and @ends(string.dialed(), today).has(:old_db)
}

fn World.is_suitable(self, name: Name) -> Bool {
  @lookup(name, today).keys() == [:old_db] and @lookup(name, long_after).keys() == [:new_db]
}

fn World.moved(self, service: Int, alias: Name) -> World {
  var world = copy self
  for edit string in world.services[service].strings {
    if @needs_edit(string) { string = string.with_only(alias) }
  }

  world
}

fn World.outcome(self, service: Int) -> plan.Outcome { @plan().outcomes["s{service}"] }

// The services in the order of the report's table.
fn World.table_order(self) -> List<Int> {
  @plan().outcomes.keys().map(name => name[1..].to_int() else panic("it's numbered"))
}

fn Prepared.lower_ttls(edit self) {
  for name, alias in copy @world.aliases {
    lowest = alias.lowest_ttl else continue
    if lowest == alias.ttl or not alias.is_changed() { continue }
    @ttl_lines.push("{@world.spelling(name)}: from {alias.ttl}s to {lowest}s")
    @longest_old_ttl = max(@longest_old_ttl, alias.ttl)
    @world.aliases[name].ttl = lowest
  }
}

// Returns the reason if the service's edits are left.
fn Prepared.move_edits(edit self, at: Int) -> Text? {
  world = copy @world
  strings = world.services[at].strings.filter(string => world.needs_edit(string))
  if strings.is_empty() { return none }
  if not strings.all(string => world.can_edit_beforehand(string)) {
    return "one of its edits can't be made beforehand"
  }

  suitable = Name.all.filter(name => world.is_suitable(name))
  if suitable.is_empty() { return "no alias leads from the old primary to the new one" }
  tried = suitable.map(name => (name, world.moved(at, name).outcome(at)))
  followed = tried.filter(((_, outcome)) => outcome.restart_at is none)
  (alias, best) =
    followed.min_by(((_, outcome)) => outcome.back_at) else return "it would need a restart anyway"
  if best.back_at > world.outcome(at).back_at { return "it would be back later" }

  for index, string in world.services[at].strings {
    if not world.needs_edit(string) { continue }
    options = if string.host_option is none {
      ""
    } else {
      ", with no host, hostaddr or port option"
    }

    remedy = "make {world.spelling(alias)}:5432 the only host{options}"
    @edit_lines.push("s{at}/.env:{index + 1} (s{at}): {remedy}")
  }

  @restarted.push(at)
  @world = world.moved(at, alias)
  none
}

fn World.prepared(self) -> Prepared {
  var prepared = Prepared { world: self }
  prepared.lower_ttls()
  for at in @table_order() {
    if prepared.move_edits(at) is some(reason) { prepared.left_lines.push("s{at}: {reason}") }
  }

  prepared
}

fn Prepared.start_of(self, service: Int) -> Int {
  @world.services[service].needs.map(needed => @end_of(needed)).max() else 0
}

fn Prepared.end_of(self, service: Int) -> Int {
  @start_of(service) + (if @restarted.has(service) { @world.services[service].restart } else { 0 })
}

fn Prepared.restart_lines(self) -> List<Text> {
  var lines = List<Text>()
  for at in @restarted.sorted_by(service => @start_of(service)) {
    awaited =
      @world.services[at].needs.filter(needed => @end_of(needed) > 0).map(needed => "s{needed}")
    after = if awaited.is_empty() { "" } else { ", after {awaited.join(", ")}" }
    lines.push("{lines.size + 1}. s{at} at {@start_of(at)}s{after}, with its edits")
  }

  lines
}

fn listed(title: Str, lines: [Text]) -> Text {
  items = if lines.is_empty() { "  none\n" } else { lines.map(line => "  {line}\n").join("") }
  "{title}\n{items}\n"
}

fn Prepared.report(self) -> Text {
  wait = max(@longest_old_ttl, @restarted.map(at => @end_of(at)).max() else 0)
  closing = if @ttl_lines.is_empty() and @edit_lines.is_empty() {
    "There is nothing to do beforehand."
  } else {
    "Begin the switch no sooner than {wait}s after starting these steps."
  }

  listed("TTLs to lower beforehand", @ttl_lines)
    + listed("Edits to make beforehand", @edit_lines)
    + listed("Restarts to make beforehand", @restart_lines())
    + listed("Edits left for the switch", @left_lines)
    + "{closing}\n\n{@world.report("plain")}"
}

fn World.preparation(self, password: Str = "plain") -> preparation.Preparation {
  preparation.make(inventory_for(self, Wording { password }))
}

test "the prepared report is the model's, and has the usual exit code" (draw: Draw) {
  for world in [draw.world(), draw.with_direct_strings()] {
    prepared = world.preparation("hunter2")
    expect report.render_preparation(prepared) == world.prepared().report()
    expect prepared.needs_edits == world.plan().needs_edits()
  }
}

test "no service's interruption is longer for being prepared" (draw: Draw) {
  for world in [draw.world(), draw.with_direct_strings()] {
    unprepared = world.plan()
    for name, outcome in world.preparation().at_switch.outcomes {
      expect outcome.back_at <= unprepared.outcomes[name].back_at
    }
  }
}

// The reports without --prepare and with it, and whether the exit code is 1.
fn all_output(gathered: inventory.Inventory) -> (Text, Text, Bool) {
  prepared = preparation.make(gathered)
  (report.render(plan.make(gathered)), report.render_preparation(prepared), prepared.needs_edits)
}

test "an ignored option makes no difference, whatever its value" (draw: Draw, value: Text) {
  world = draw.world()
  wording = Wording {
    password: value.percent_encode(),
    password_option: "Max_Age",
    ignored_options: ["mAX_aGE", each("unused", "hostname")],
  }

  expect all_output(inventory_for(world, wording)) == all_output(inventory_for(world))
}

test "ignoring options that no string has makes no difference" (draw: Draw) {
  world = draw.world()
  usual = Wording { password_option: each("password", "max_age") }
  names: List<Text> = ["max", "max_ages", "hos", "ports", "target_session"]
  expect all_output(inventory_for(world, Wording { ..usual, ignored_options: names }))
    == all_output(inventory_for(world, usual))
}

// Apart from the password, each of a World's options chooses the server.
test "no list that's accepted hides an option that chooses the server" (draw: Draw) {
  world = draw.world()
  name = each("host", "port", "target_session_attrs", "localSocket", "password")
  usual = Wording { password_option: "password" }
  gathered = inventory_for(world, Wording { ..usual, ignored_options: [name] }) catch _ {
    expect name != "password"
    return
  }

  expect all_output(gathered) == all_output(inventory_for(world, usual))
}

// The hosts that a report's edits say to use, each with its port.
fn hosts_to_use(printed: Str) -> List<Text> {
  printed.lines().filter_map(line => {
    (before, some(_)) = line.cut_text(" the only host") else return none
    host = try before.cut_last(' ').1
    if host.has(':') { copy host } else { none }
  })
}

// A driver may treat a name specially, so each name that an edit can give takes a turn as
// localhost.
test "a host that an edit names can be used in that kind of string" (draw: Draw) {
  scheme = each("postgres", "mysql", "jdbc:mariadb")
  wording = Wording { scheme, localhost: each(Name.new_db, Name.top) }
  (usual, prepared, _) = all_output(inventory_for(draw.with_direct_strings(), wording))
  for host in hosts_to_use(usual + prepared) {
    expect targets.parse("{scheme}://{host}/shop").endpoints.map(endpoint => "{endpoint}") == [host]
  }
}
