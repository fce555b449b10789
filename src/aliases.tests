import ./helpers { aliases_of, host, host_list }

test "a chain is followed to its machines, before and after" {
  aliases = aliases_of([("db", "main", "main", 900), ("main", "a", "b c", 30), ("c", "d", "d", 5)])
  expect aliases.machines(:before, host("db")) == host_list("a")
  expect aliases.machines(:after, host("db")) == host_list("b d")
  expect aliases.machines(:after, host("z")) == host_list("z")
}

test "only the aliases that change can give an old answer" {
  aliases =
    aliases_of([("db", "main", "main", 900), ("main", "a", "b", 30), ("both", "a b", "b a", 5)])
  expect aliases.staleness(host("db")).longest() == 30
  expect aliases.staleness(host(each("both", "a"))).longest() is none
}

test "the slowest alias on the new route sets the time" {
  aliases = aliases_of([("db", "x", "y", 30), ("x", "a", "b", 900), ("y", "a", "b", 60)])
  expect aliases.staleness(host("db")).longest() == 60
}

test "an alias with no TTL still changes" {
  expect aliases_of([("db", "a", "b", 0)]).staleness(host("db")).longest() == 0
}

test "names and floating addresses are timed apart" {
  aliases = aliases_of([("db", "a", "fd00::5", 30), ("fd00::5", "a", "b", 60)])
  expect aliases.staleness(host("db")) == Staleness { named: 30, floating: 60 }
  expect aliases.staleness(host("fd00::5")) == Staleness { floating: 60 }
}

test "a loop is refused, though two aliases may swap places" {
  expect aliases_of([("x", "x", "a", 1)]) fails AliasLoop { phase: :before, .. }
  expect aliases_of([("x", "y", "y", 1), ("y", "a", "x", 1)]) fails AliasLoop { phase: :after, .. }
  swapped = aliases_of([("x", "y", "b", 1), ("y", "a", "x", 2)])
  expect swapped.machines(:after, host("y")) == host_list("b")
}
