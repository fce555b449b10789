// Why `judge` only has to look at a string's routes, though its claims are about lookups.
part of verdicts

proof fn routes_settle_the_rules(
  switch: Switch,
  connection: Connection,
  target: Target,
  routes: Routes,
) {
  require connection.address == :parsed(target), routes == routes_of(switch, target)
  claim is_safe_to_write(switch, connection)
    == (not target.refuses_primary and routes.suit(:writer))
  claim has_way_to_new_primary(switch, connection)
    == (not target.refuses_primary and routes.suit(:reader))

  claim if routes.suit(:writer) { routes.suit(:reader) }
  claim if routes.all(route => route.stays_at(:other)) {
    is_for_other_databases(switch, connection)
      and not routes.suit(:reader)
      and not may_be_cut_off(switch, connection)
  }

  claim if routes.all(route => route.is_undisturbed()) {
    routes.staleness().named is none and not may_be_cut_off(switch, connection)
  }

  claim every route in routes.dialed + routes.overridden {
    if route.endpoint is some(endpoint) { switch.knows(endpoint) }
  }

  claim replacement_for(switch, routes) == switch.databases.new_primary
    or (switch.knows(replacement_for(switch, routes))
      and switch.only_reaches_new_primary(replacement_for(switch, routes)))

  claim if belongs_elsewhere(switch, connection) { is_meant_for_others(routes) }
  claim strays_beyond_old_primary(switch, connection)
    == routes.any(route => route.strays_beyond_old_primary())

  claim strays_beyond_both_primaries(switch, connection)
    == routes.any(route => route.strays_beyond_both_primaries())

  claim every endpoint in target.endpoints + target.overridden {
    switch.aliases.has_settled(:named, endpoint.host, routes.staleness().named)
      and switch.aliases.has_settled(:floating, endpoint.host, routes.staleness().floating)
  }
}
