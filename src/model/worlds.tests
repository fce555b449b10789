// A slow model of the switch, which looks each name up at each second that matters. It imports
// nothing, so it can't share a slip with the program. predictions.tests compares the two.

// The first three are aliases. Each only points to the names after it, so there are no loops.
pub type Name = top | middle | low | old_db | new_db | metrics | archive | stranger

const max_seconds = 6
pub type Seconds = Int where 0 <= it <= max_seconds

// Moments, in seconds from when the aliases change.
pub const today = -1
pub const all_expired = max_seconds + 1
pub const long_after = 1000

pub data Alias {
  before: List<Name>,
  after: List<Name>,
  ttl: Seconds,
  lowest_ttl: Seconds?,
  is_floating: Bool,
}

pub fn Alias.is_changed(self) -> Bool { @before != @after }

pub type Quirk = plain | wants_standby | uses_socket
pub data Connection { is_writer: Bool, in_url: List<Name>, host_option: Name?, quirk: Quirk }

pub fn Connection.dialed(self) -> List<Name> {
  if @host_option is some(name) { [name] } else { @in_url }
}

pub fn Connection.named(self) -> List<Name> { @in_url + @dialed() }

pub fn Connection.with_only(self, name: Name) -> Connection {
  Connection { ..self, in_url: [name], host_option: none }
}

pub data Service {
  strings: List<Connection>,

  // The positions of the services that it depends on, which come before it.
  needs: List<Int>,
  restart: Seconds,
  reconnects: Bool,

  // It's none for forever.
  cache: Seconds?,
}

pub data World { promotion: Seconds, aliases: Map<Name, Alias>, services: List<Service> }

pub fn World.spelling(self, name: Name) -> Text {
  if @aliases.get(name)?.is_floating == true { "10.0.0.{Int(name)}" } else { "{name}" }
}

// Every machine that a lookup may give, this long after the aliases changed. The answer for a
// name may have been given `cached` seconds earlier.
pub fn World.lookup(self, name: Name, elapsed: Int, cached: Int = 0) -> Set<Name> {
  alias = @aliases.get(name) else return Set.of([name])
  given_at = if alias.is_floating { elapsed } else { elapsed - cached }
  var answers = List<Name>()
  if given_at >= 0 { answers += alias.after }
  if given_at < alias.ttl { answers += alias.before }
  Set.of(answers.flat_map(answer => @lookup(answer, elapsed, cached).keys()))
}

pub fn World.ends(self, names: [Name], elapsed: Int) -> Set<Name> {
  Set.of(names.flat_map(name => @lookup(name, elapsed).keys()))
}

// What a lookup may give at any second, from today until every old answer has expired.
pub fn World.ever_given(self, name: Name) -> List<Set<Name>> {
  var given = List<Set<Name>>()
  for elapsed in today..=all_expired { given.push(@lookup(name, elapsed)) }
  given
}

// Every machine that a mix of old and new answers may give, whatever their TTLs.
fn World.mixed_lookup(self, name: Name) -> List<Name> {
  alias = @aliases.get(name) else return [name]
  (alias.before + alias.after).flat_map(answer => @mixed_lookup(answer))
}

// The aliases that change, among those that the names lead through after the switch.
pub fn World.changing(self, names: [Name]) -> List<Alias> {
  var found = List<Alias>()
  for name in names {
    alias = @aliases.get(name) else continue
    if alias.is_changed() { found.push(alias) }
    found += @changing(alias.after)
  }

  found
}

pub fn World.is_elsewhere(self, string: Connection) -> Bool {
  string.quirk != :uses_socket and [today, long_after].all(elapsed => {
    @ends(string.named(), elapsed).all(machine => machine is :metrics | :archive)
  })
}

pub fn World.works(self, string: Connection, elapsed: Int) -> Bool {
  if string.quirk != :plain { return false }
  if string.is_writer {
    return @ends(string.named(), elapsed) == Set.of([Name.new_db])
  }

  // Its driver may or may not obey the option.
  if string.host_option is not none {
    return string.named().all(name => @lookup(name, elapsed).has(:new_db))
  }

  @ends(string.dialed(), elapsed).has(:new_db)
}

pub fn World.needs_edit(self, string: Connection) -> Bool {
  not @is_elsewhere(string) and not @works(string, long_after)
}

// The new primary is only a fair place to be left for a string that's meant to follow the switch.
pub fn World.strays(self, string: Connection) -> Bool {
  string.named().any(name => @mixed_lookup(name).any(machine => {
    is_fair = machine == :old_db or (machine == :new_db and not @is_elsewhere(string))
    not is_fair and not @lookup(name, long_after).has(machine)
  }))
}

// The switch closes no connection to the standby or to another database.
fn World.stays_connected(self, string: Connection) -> Bool {
  @changing(string.named()).is_empty()
    and @ends(string.named(), today).all(machine => machine is :new_db | :metrics | :archive)
}

pub fn World.must_restart(self, service: Service, string: Connection) -> Bool {
  @strays(string)
    or not (service.reconnects or @stays_connected(string))
    or (service.cache is none and @changing(string.named()).any(alias => not alias.is_floating))
}

// When a service that isn't restarted has all its connections back.
pub fn World.reconnected_at(self, service: Service) -> Int {
  is_interrupted = service.strings.any(string => {
    not @is_elsewhere(string) and (string.is_writer or not @stays_connected(string))
  })

  var latest: Int = if is_interrupted { @promotion } else { 0 }
  for alias in @changing(service.strings.flat_map(string => string.named())) {
    expires_at = @promotion + alias.ttl
    if is_interrupted or alias.is_floating { latest = max(latest, expires_at) }
    if not alias.is_floating and service.cache is some(cached) {
      latest = max(latest, expires_at + cached)
    }
  }

  latest
}

pub fn World.depends(self, service: Int, other: Int) -> Bool {
  @services[service].needs.any(needed => needed == other or @depends(needed, other))
}

pub fn World.can_edit_beforehand(self, string: Connection) -> Bool {
  machines = @ends(string.named(), today).union(@ends(string.named(), long_after))
  string.quirk == :plain
    and machines.all(machine => machine is :old_db | :new_db)
    and @ends(string.dialed(), today).has(:old_db)
}

pub fn World.is_suitable(self, name: Name) -> Bool {
  @lookup(name, today).keys() == [:old_db] and @lookup(name, long_after).keys() == [:new_db]
}

pub fn World.moved(self, service: Int, alias: Name) -> World {
  var world = copy self
  for edit string in world.services[service].strings {
    if @needs_edit(string) { string = string.with_only(alias) }
  }

  world
}
