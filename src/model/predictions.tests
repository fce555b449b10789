// Compares the program's plan for the switch with the model in worlds.tests.
import ./draws { Draw }
import ./program { plan_for, report_for }
import ./worlds { Connection, Name, World, all_expired, long_after, today }

// The world once the program's edits are made. A socket may be replaced by any name.
fn edited(world: World, socket_replacement: Name) -> World {
  predicted = plan_for(world)
  var mended = copy world
  for at, service in world.services {
    for index in 0..service.strings.size {
      edit string = mended.services[at].strings[index]
      for fault in predicted.outcomes["s{at}"].findings[index].faults {
        string = match fault {
          :refuses_primary => Connection { ..string, quirk: :plain }
          :unknown_beside_other => string.with_only(
            string.named().first_where(name => world.is_elsewhere(string.with_only(name)))
              else :metrics
          )
          :unparsed(_) => Connection { ..string.with_only(socket_replacement), quirk: :plain }
          :wrong_hosts(wrong) => string.with_only(
            Name.all.first_where(name => world.spelling(name) == wrong.replacement.host.name)
              else panic("it's one of the names")
          )
        }
      }
    }
  }

  mended
}

fn expect_no_old_answers(world: World, socket_replacement: Name) {
  predicted = plan_for(world)
  for at, service in edited(world, socket_replacement).services {
    outcome = predicted.outcomes["s{at}"]
    for string in service.strings {
      for name in string.named() {
        in_the_end = world.lookup(name, long_after)
        if world.ever_given(name).all(machines => machines == in_the_end) { continue }

        var cached = 0
        if outcome.restart_at is none {
          // It never looks another database's name up again, and stays where it was.
          if service.cache is none and world.changing([name]).any(alias => not alias.is_floating) {
            expect world.is_elsewhere(string)
            continue
          }

          expect service.reconnects or world.is_elsewhere(string)
          cached = service.cache else 0
        }

        elapsed = (outcome.restart_at else outcome.back_at) - world.promotion
        for later in 0..=all_expired {
          expect world.lookup(name, elapsed + later, cached) == in_the_end
        }
      }
    }
  }
}

fn expect_no_needless_delay(world: World) {
  predicted = plan_for(world)
  for at, service in world.services {
    outcome = predicted.outcomes["s{at}"]
    for index, string in service.strings {
      if not world.works(string, long_after) { continue }
      expect outcome.findings[index].verdict
        == if world.must_restart(service, string) { :needs_restart } else { :ready }
    }

    if outcome.restart_at is none {
      needed_at = service.needs.map(needed => predicted.outcomes["s{needed}"].back_at).max() else 0
      expect outcome.back_at == max(world.reconnected_at(service), needed_at)
    }
  }
}

// For each service, whether each of its strings has this warning in the report.
fn warned_of(world: World, warning: Str) -> List<List<Bool>> {
  (_, some(rest)) = report_for(world).cut_text("\nConnections\n") else panic("it has that section")

  // Each string's lines begin with its service's name.
  printed = "\n{rest.cut_text("\n\n").0}".split_text("\n  s").list()
  List.filled_by(world.services.size, at => {
    printed.filter(block => block.starts_with("{at}, ")).map(block => block.contains(warning))
  })
}

test "edits are required for just the strings that don't work in the end" (draw: Draw) {
  world = draw.world()
  predicted = plan_for(world)
  for at, service in world.services {
    outcome = predicted.outcomes["s{at}"]
    for index, string in service.strings {
      finding = outcome.findings[index]
      expect (finding.verdict == :unaffected) == world.is_elsewhere(string)
      expect finding.faults.is_empty()
        == (world.is_elsewhere(string) or world.works(string, long_after))
      if string.is_writer and world.ends(string.named(), long_after).has(:old_db) {
        expect outcome.verdict is :unknown | :stays_behind
      }
    }
  }
}

test "making the edits leaves none to make" (draw: Draw) {
  world = draw.world()
  expect not plan_for(edited(world, :new_db)).needs_edits()
}

// Only the old primary closes its connections, so one that's made to any other server may last.
test "a ready connection can't stray beyond both primaries" (draw: Draw) {
  world = draw.world()
  predicted = plan_for(world)
  for at, service in world.services {
    for index, string in service.strings {
      if predicted.outcomes["s{at}"].findings[index].verdict != :ready { continue }
      in_the_end = world.ends(string.named(), long_after)
      for elapsed in today..=all_expired {
        for machine in world.ends(string.named(), elapsed) {
          expect machine is :old_db | :new_db or in_the_end.has(machine)
        }
      }
    }
  }
}

// Many more services get by without a restart once the edits are made, so that's tried too.
test "no service is given an old answer once it has restarted or is said to be back" (
  draw: Draw,
  socket_replacement: Name,
) {
  world = draw.world()
  for tried in [world, edited(world, :new_db)] { expect_no_old_answers(tried, socket_replacement) }
}

test "a service restarts or waits just as much as the rules ask" (draw: Draw) {
  world = draw.world()
  expect_no_needless_delay(world)
  expect_no_needless_delay(edited(world, :new_db))
}

test "a service restarts after all that it depends on, directly or not" (draw: Draw) {
  world = draw.world()
  predicted = plan_for(world)
  order = predicted.restarts.map(restart => copy restart.service)
  for at in 0..world.services.size {
    outcome = predicted.outcomes["s{at}"]
    expect order.has("s{at}") == (outcome.verdict is :needs_restart | :unknown | :stays_behind)
    for other in 0..world.services.size {
      if not world.depends(at, other) { continue }
      needed = predicted.outcomes["s{other}"]
      expect outcome.back_at >= needed.back_at
      if outcome.restart_at is some(start) { expect start >= needed.back_at }
      if order.find("s{at}") is some(position) { expect not order[position..].has("s{other}") }
    }
  }
}

// No time in a World reaches a minute, so each is printed in seconds.
test "the printed list is numbered, and in order of time" (draw: Draw) {
  world = draw.world()
  restarts = plan_for(world).restarts
  expect restarts.map(restart => restart.at).is_sorted()
  var lines = if restarts.is_empty() { "  none\n" } else { "" }
  for at, restart in restarts { lines += "  {at + 1}. {restart.service} at {restart.at}s\n" }
  (_, some(rest)) =
    report_for(world).cut_text("\nRestart order\n") else panic("it has that section")
  expect rest.cut_text("\n\n").0.lines().map(line => "{line.cut(',').0}\n").join("") == lines
}

test "a string is warned about just if it will be left with a way to the old primary" (draw: Draw) {
  world = draw.world()
  warned = warned_of(world, "It may read stale data")
  for at, service in edited(world, :new_db).services {
    expect warned[at]
      == service.strings.map(string => world.ends(string.named(), long_after).has(:old_db))
  }
}

test "a string that needs no edit is warned just if it can stray" (draw: Draw) {
  for world in [draw.world(), draw.with_abandoned_route()] {
    warned = warned_of(world, "It may stay connected to a server that isn't stopped.")
    for at, service in world.services {
      expect warned[at] == service.strings.map(string => {
        (world.is_elsewhere(string) or world.works(string, long_after)) and world.strays(string)
      })
    }
  }
}
