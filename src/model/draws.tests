// Turns a test's generated parameter into a World, with odds that make the rare cases come up.
import ./worlds { Alias, Connection, Name, Quirk, Seconds, Service, World }

// A Roll makes a choice whose cases have unequal odds.
type Roll = Int where 0 <= it <= 12

pub data Draw {
  promotion: Seconds,
  aliases: [AliasDraw; 3],
  services: [ServiceDraw; 4],

  // If this is an alias, it usually moves between the other databases, and not the primaries.
  bystander: Name,
}

data AliasDraw {
  before: Roll,
  after: Roll,
  also_after: Roll?,
  ttl: Seconds,
  lowest_ttl: Seconds?,
  is_floating: Bool,
}

data ServiceDraw {
  strings: [ConnectionDraw?; 2],
  needs: [Bool; 3],
  restart: Seconds,
  reconnects: Bool,
  cache: Seconds?,
  nudge: Roll,
}

data ConnectionDraw { is_writer: Bool, first: Name, second: Name?, host_option: Name?, quirk: Roll }

pub fn Draw.world(self) -> World {
  var aliases = Map<Name, Alias>()
  for at, drawn in @aliases {
    name = Name.all[at]
    aliases[name] = drawn.alias(name, is_bystander: name == @bystander)
  }

  services = List.filled_by(@services.size, at => @services[at].service(at))
  World { promotion: @promotion, aliases, services }
}

fn AliasDraw.alias(self, name: Name, is_bystander: Bool) -> Alias {
  (from, to) = if is_bystander { (Name.metrics, Name.archive) } else { (Name.old_db, Name.new_db) }
  var after: List<Name> = [answer_for(name, @after, to)]
  if @also_after is some(roll) { after.push_unique(answer_for(name, roll, to)) }
  Alias {
    before: [answer_for(name, @before, from)],
    after,
    ttl: @ttl,
    lowest_ttl: @lowest_ttl.map(lowest => min(lowest, @ttl)),
    is_floating: @is_floating,
  }
}

// A low roll picks one of the names after the alias. The others give its usual answer, or few
// connections would be ready.
fn answer_for(alias: Name, roll: Roll, usual: Name) -> Name {
  Name.all[Int(alias) + 1..].get(roll) else usual
}

fn ServiceDraw.service(self, position: Int) -> Service {
  Service {
    strings: @strings.filter_map(string => string?.connection()),
    needs: List.filled_by(position, at => at).filter(earlier => @needs[earlier]),
    restart: @restart,
    reconnects: @reconnects,
    cache: @cache,
  }
}

fn ConnectionDraw.connection(self) -> Connection {
  Connection {
    is_writer: @is_writer,
    in_url: [some(@first), @second].filter_map(name => name),
    host_option: @host_option,
    quirk: quirk_for(@quirk),
  }
}

// Generated numbers lean toward the ends of their range, so the rare cases are in the middle.
table quirk_for(roll: Roll) -> Quirk {
  5    => :wants_standby
  6    => :uses_socket
  else => :plain
}

// Few random aliases leave a route that goes on to change, so here the top one leaves the middle
// one for the database that both led to.
pub fn Draw.with_abandoned_route(self) -> World {
  var world = @world()
  world.aliases[:top].before = [:middle]
  world.aliases[:top].after = [:metrics]
  world.aliases[:middle].before = [:metrics]
  world
}

// Few random services can be moved, so here most reconnect, and begin with the old primary's name.
pub fn Draw.with_direct_strings(self) -> World {
  var world = @world()
  for at, drawn in @services {
    nudge = nudge_for(drawn.nudge)
    edit service = world.services[at]
    if nudge.includes(:dials_old_primary) and not service.strings.is_empty() {
      service.strings[0] = service.strings[0].with_only(:old_db)
    }

    if nudge.includes(:reconnects) { service.reconnects = true }
    if nudge.includes(:has_one_string) { service.strings.truncate(1) }
  }

  world
}

// How far a service is changed so that --prepare can move it. Each step includes those before it.
type Nudge = untouched | dials_old_primary | reconnects | has_one_string

table nudge_for(roll: Roll) -> Nudge {
  0..=1 => :untouched
  2..=3 => :dials_old_primary
  4..=8 => :reconnects
  else  => :has_one_string
}

fn Nudge.includes(self, step: Nudge) -> Bool { Int(self) >= Int(step) }
