// Writes a World as an inventory, and gives it to the program.
import ../drafts { AliasDraft, ConnectionDraft, InventoryDraft }
import ../inventory { Inventory }
import ../plan { Plan }
import ../preparation
import ../report
import ./worlds { Connection, Name, World }

// How a World is written as an inventory.
pub data Wording {
  scheme: Text = "postgres",
  password: Text = "plain",

  // The option that has the password. If it's none, that goes before the @.
  password_option: Text? = none,
  ignored_options: List<Text>? = none,

  // A name that's listed as localhost. The strings keep the usual name, or MySQL's wouldn't be
  // parsed.
  localhost: Name? = none,
}

fn Wording.listed_name(self, world: World, name: Name) -> Text {
  if name == @localhost { "localhost" } else { world.spelling(name) }
}

fn Wording.connection(self, world: World, string: Connection) -> ConnectionDraft {
  user = if @password_option is none { "app:{@password}@" } else { "" }
  hosts = string.in_url.map(name => "{world.spelling(name)}:5432")
  var options = List<Text>()
  if @password_option is some(name) { options.push("{name}={@password}") }

  // One port then serves the option's host, however many the URL has.
  if string.host_option is some(name) { options.push("host={world.spelling(name)}&port=5432") }
  match string.quirk {
    :plain => {}
    :wants_standby => options.push("target_session_attrs=standby")
    :uses_socket => options.push("localSocket=/run/db")
  }

  query = if options.is_empty() { "" } else { "?{options.join("&")}" }
  url = "{@scheme}://{user}{hosts.join(",")}/shop{query}"
  if string.is_writer { drafts.writer(url) } else { drafts.reader(url) }
}

fn Wording.draft(self, world: World) -> InventoryDraft {
  aliases = world.aliases.map((name, alias) => AliasDraft {
    name: @listed_name(world, name),
    before: alias.before.map(answer => @listed_name(world, answer)),
    after: alias.after.map(answer => @listed_name(world, answer)),
    ttl_seconds: alias.ttl,
    lowest_ttl_seconds: alias.lowest_ttl,
  })

  services = List.filled_by(world.services.size, at => {
    service = world.services[at]
    drafts.service(
      "s{at}",
      service.strings.map(string => @connection(world, string)),
      cache: if service.cache is some(seconds) { :seconds(seconds) } else { :forever },
      reconnects: service.reconnects,
      restart_seconds: service.restart,
      depends_on: service.needs.map(needed => "s{needed}"),
    )
  })

  InventoryDraft {
    old_primary: "{@listed_name(world, :old_db)}:5432",
    new_primary: "{@listed_name(world, :new_db)}:5432",
    other_databases: ["metrics:5432", "archive:5432"],
    promotion_seconds: world.promotion,
    aliases,
    ignored_options: @ignored_options,

    // Dependencies are listed last, so that the services have to be sorted.
    services: services.reversed(),
  }
}

pub fn inventory_for(world: World, wording: Wording = Wording {}) -> Inventory {
  inventory.parse(wording.draft(world).json())
}

pub fn plan_for(world: World) -> Plan { plan.make(inventory_for(world)) }

pub fn report_for(world: World, wording: Wording = Wording {}) -> Text {
  report.render(plan.make(inventory_for(world, wording)))
}

// The reports without --prepare and with it, and whether the exit code is 1.
pub fn all_output(gathered: Inventory) -> (Text, Text, Bool) {
  prepared = preparation.make(gathered)
  (report.render(plan.make(gathered)), report.render_preparation(prepared), prepared.needs_edits)
}
