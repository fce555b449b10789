import ./helpers { aliases_of, host, host_list }

test "a chain is followed to its machines, before and after" {
  aliases = aliases_of([("db", "main", "main", 900), ("main", "a", "b c", 30), ("c", "d", "d", 5)])
  expect aliases.machines(:before, host("db")) == host_list("a")
  expect aliases.machines(:after, host("db")) == host_list("b d")
  expect aliases.machines(:after, host("z")) == host_list("z")
}

test "only the aliases that change can give an old answer" {
  aliases =
    aliases_of([("db", "main", "main", 900), ("main", "a", "b", 30), ("both", "a b", "b a", 5)])
  expect aliases.stale_seconds(host("db")) == 30
  expect aliases.stale_seconds(host(each("both", "a"))) is none
}

test "the slowest alias on the new route sets the time" {
  aliases = aliases_of([("db", "x", "y", 30), ("x", "a", "b", 900), ("y", "a", "b", 60)])
  expect aliases.stale_seconds(host("db")) == 60
}

test "an alias with no TTL still changes" {
  expect aliases_of([("db", "a", "b", 0)]).stale_seconds(host("db")) == 0
}

test "a loop is refused, though two aliases may swap places" {
  expect aliases_of([("x", "x", "a", 1)]) fails AliasLoop { phase: :before, .. }
  expect aliases_of([("x", "y", "y", 1), ("y", "a", "x", 1)]) fails AliasLoop { phase: :after, .. }
  swapped = aliases_of([("x", "y", "b", 1), ("y", "a", "x", 2)])
  expect swapped.machines(:after, host("y")) == host_list("b")
}
