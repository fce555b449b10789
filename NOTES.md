# Notes

## Rules that must always hold
1. A writer is called ready only if it can reach the new primary and can't fall back to the old one.
2. No connection is called ready while it has an overridden host that can't reach the new primary.
3. A string that can't be parsed is identified only by its location, and is never called ready.
4. Neither a password nor an ignored option's value is ever printed.
5. A service restarts only after those it depends on are back, and never during the switch while it could still be given an alias's old answer.
6. The interruption that's printed allows for every answer that's really remembered, and for every service that's depended on.
7. A service that keeps answers forever is never called ready if it looks up a name that leads to the old primary today and whose own answer changes, even to a floating address.
8. An unaffected connection is warned whenever it could be left on a running server that its host won't lead to in the end.
9. No edit tells a MySQL or MariaDB string to use `localhost`.
10. Listing an option in `ignored_options` only affects the strings that have it, and never hides one that the command knows to choose the server.
11. An edit made beforehand is safe while the old primary still runs: the edited string leads only to the old primary today, and only to the new one after the switch.
12. No service's interruption is longer with `--prepare` than without it.
13. The switch never begins before every lowered alias's old TTL has run out and every service restarted beforehand is back, each after those it depends on.

## Other rules

### The inventory
- It's refused if it has an unknown field, a loop of aliases or of dependencies, a repeated alias or service, a dependency that isn't listed, or a primary that's the same server as another of its databases. So is one whose `new_primary` leads to a standby today and to another machine after the switch.
- A service name or a location is taken to hold a password if it has an `@` after a colon, or if `pass`, `pw`, `secret` or `token` is followed by an `=`, or by a colon and more than a line number.
- Every machine that a primary's name leads to is taken to be that one server, so it mustn't be the name of a pool.
- Hosts are compared without regard to case, a final dot or how an IP address is spelled, though one with leading zeros counts as a name. Search domains aren't applied.

### Reading a string
- The hosts that are dialed are those of `hostaddr`, or else of `host`, or else the URL's own, as in libpq. A missing port is the scheme's default, whatever the service's environment says. The values of options that don't choose the server aren't checked.
- An unparsed string requires an edit, and its service is timed by the slowest alias that changes. It gets the edit for the first of these reasons that applies:
  1. It isn't a URL, or it has a space, a `#`, a stray `%`, an `@` other than the one before the host, a bracket in its user or password (or after `jdbc:`, a comma), a host that can't be told from its port, or an option with no `=`.
  2. src/drivers.stet doesn't list its scheme or its `+driver`.
  3. It repeats `host`, `hostaddr`, `port`, `target_session_attrs` or `targetServerType`.
  4. It has an option that's neither harmless nor ignored. The first such option decides the edit, by whether it's known to name a socket or a service file. If it isn't, the edit for reason 6 is given in its place, where that applies.
  5. It names no host, a bad host or port, a socket (which `localhost` is, to MySQL and MariaDB), a `hostaddr` that isn't an IP address, or lists of different lengths.
  6. src/drivers.stet doesn't list its value of `target_session_attrs` or `targetServerType` for that option.
- An entry in `ignored_options` matches an option's whole name once that's percent-decoded, without regard to case, however often the string has it. The option still has to be well formed. The list may be empty, repeat a name or have one that no string uses.
- The inventory is refused if an entry isn't a name that can be listed, or is known to choose the server, even if no string uses it. Those are the five in reason 3, and the `redirecting_options` in src/drivers.stet.

### Predictions
- A connection is judged by where it goes once the old answers have expired. A dependency lengthens a service's interruption, but doesn't change its prediction or make it restart.
- A connection is "unknown" if its prediction rests on a host that the inventory doesn't name, as when it leads to another database and an unknown server, but to neither primary.
- A reader whose hosts need no edit is warned of stale data if one of them can still lead to the old primary after the switch.
- A reader that dials the new primary, but has an overridden host that can't reach it, is "unknown", and gets a writer's host edit and times.
- A connection that only accepts a standby (`target_session_attrs=standby` or `read-only`, `targetServerType=secondary` or `slave`) stays behind, unless it's for the other databases. If its hosts are wrong too, it gets both edits.
- A connection that needs no edit needs a restart if it can stray to another database or an unknown server, however short the TTLs, since only the old primary closes its connections. It also does if its service doesn't reconnect, unless its hosts all lead only to the standby or the other databases, through no changing alias. Such a reader isn't interrupted.
- A connection that only leads to the other databases is "unaffected" even if its aliases change, and their old answers count toward its service's times. If it can stray to any server but the old primary, however short the TTLs, it's warned. That plans no restart, and changes neither its times nor the exit code.
- The suggested host is the string's first that leads only to the new primary, or else the new primary itself. A MySQL or MariaDB string that's told to use an IP address in place of `localhost` still has the times for `localhost`.

### Times
- TTLs overlap, and don't add up. After the promotion, a restart waits for the longest one that changes. Without a restart, a service waits for the longer of its floating addresses' longest TTL, and its names' longest TTL plus its cache.
- A service's cache, finite or forever, only applies to names whose own answers change, even those reached through a floating address. A floating address counts as it would with a cache of 0, wherever it leads and however it's reached. A service that keeps answers forever isn't interrupted for another database's name, whose TTL only counts if the switch interrupts or restarts the service anyway.

### With `--prepare`
- Each alias whose own answers change is lowered to its `lowest_ttl_seconds`, if that's lower, whether or not a service uses it.
- An edit can be made beforehand if its string is parsed and doesn't accept only a standby, each of its hosts, overridden or not, leads only to the two primaries before the switch and after, and a host that it dials can lead to the old primary today. The edit makes a suitable alias the only host, which is one that meets rule 11 on the old primary's port.
- Services are decided one by one, with the TTLs lowered and their dependencies already decided. A service's required edits all move to one alias, or are all left for the switch. Among the suitable aliases with which it needs no restart during the switch, it takes the one with the shortest interruption as printed, and on a tie the first listed. For a service with a MySQL or MariaDB string to edit, `localhost` counts as needing a restart.
- Its edits are left for the first of these reasons that applies: one can't be made beforehand, no alias is suitable, it would need a restart anyway, or it would be back later than if they were left. An equal time is good enough.
- The restarts beforehand are timed, ordered and worded like the switch's, but count from 0s and wait only for dependencies, direct or not. The switch may begin as soon as rule 13 allows.
