# Notes

## Rules that must always hold
1. A writer is called ready only if it can reach the new primary and can't fall back to the old one.
2. A service restarts only after those it depends on are back.
3. No service is restarted during the switch while it could still be given an alias's old answer.
4. A password is never printed.
5. A string that can't be parsed is identified only by its location, and is never called ready.
6. The interruption that's printed allows for every answer that's really remembered, and for every service that's depended on.
7. No connection is called ready while it has an overridden host that can't reach the new primary.
8. A service that keeps answers forever is never called ready if it looks up a name that leads to the old primary today and whose own answer changes, even to a floating address.
9. An edit made beforehand is safe while the old primary still runs: the edited string leads only to the old primary today, and only to the new one after the switch.
10. No service's interruption is longer with `--prepare` than without it.
11. The switch never begins before every lowered alias's old TTL has run out and every service restarted beforehand is back, each after those it depends on.
12. A string that has none of the options in `ignored_options` is judged as it would be with no list.
13. An ignored option's value is never printed.
14. Listing an option never hides one that the command knows to choose the server.
15. An unaffected connection is warned whenever it could be left on a running server that its host won't lead to in the end.
16. No edit tells a MySQL or MariaDB string to use `localhost`.

## Other rules
- A remembered answer doesn't count as falling back. A writer is judged by where it goes once the old answers have expired.
- A writer that lists both primaries stays behind, even with `target_session_attrs=read-write`.
- A query option's host is the one that's dialed, as in libpq. But some drivers ignore such options, so a writer is ready only if the overridden host leads to the new primary too.
- A host that the option lists again isn't overridden, since it's still dialed. So a reader at `old/shop?host=old,new` is ready, with the stale-data warning.
- A string that can't be parsed is "unknown", and requires an edit. So is one whose prediction rests on a host that the inventory doesn't name.
- The URLs of PostgreSQL, MySQL and MariaDB are read, with or without `jdbc:`. A string isn't checked against its own driver, and a proxy's choice of server isn't seen.
- A location is free text, and is printed as it's written unless README.md's guess finds a password in it.
- A refusal may give a position in the file.
- A service gets the worst prediction of its connections. A dependency lengthens its interruption, but doesn't change its prediction or make it restart.
- A reader needs no edit if any host that it dials can reach the new primary, and so can each that an option overrides. If one of them can also lead to the old primary, it gets a warning.
- A reader that dials the new primary, but has an overridden host that can't reach it, is "unknown". It gets a writer's host edit and times, in place of the warning. If it also accepts only a standby, it stays behind, with both edits.
- A writer that can end up on one of the other databases, as well as on a primary, stays behind.
- A string that leads to another database and an unknown server, but to neither primary, is "unknown".
- A connection that only accepts a standby (`target_session_attrs=standby` or `read-only`, `targetServerType=secondary` or `slave`) stays behind, unless it's for the other databases.
- Only the old primary closes its connections. So a service needs a restart if its alias moves to the new primary from another database or an unknown server, or if a mix of old and new answers could lead to one, however short their TTLs.
- A connection that needs no edit, and whose hosts all lead only to the standby or the other databases, through no changing alias, needs no restart, whether or not its service reconnects. Such a reader isn't interrupted.
- A service's own cache, finite or forever, applies only to changing aliases whose names aren't IP addresses. A floating address counts as it would with a cache of 0, also when a name leads to it. A changing name counts even if it's reached through a floating address.
- TTLs overlap, and don't add up. After the promotion, a restart waits for the longest one that changes. Without a restart, a service waits for the longer of its floating addresses' longest TTL, and its names' longest TTL plus its cache.
- A connection to another database is "unaffected" even if its aliases change, but their old answers count toward its service's times. A service that keeps answers forever isn't restarted or interrupted for such a name, and stays on the database that it had. That name's TTL only counts if the switch interrupts or restarts the service anyway.
- A floating address that moves between two of the other databases counts as with a cache of 0 too, so a service that keeps answers forever waits for its TTL.
- An unaffected connection, writer or reader, is warned if any mix of old and new answers can leave it on the new primary, another database or an unknown server, however short their TTLs. The old primary is stopped, so reaching that gives no warning. The warning changes neither its times nor the exit code, and no restart is planned.
- A service with an unparsed string is timed by the slowest alias that changes, since it may turn out to use any.
- The suggested host is the string's first that leads only to the new primary, or else the new primary itself. If that's `localhost`, a MySQL or MariaDB string's edit has "the new primary's IP address and port" in its place, and ends with ", and check again". Its times are still those for `localhost`.
- Every machine that a primary's name leads to is taken to be that one server, so it mustn't be the name of a pool.
- Hosts are compared without regard to case, a final dot or how an IP address is spelled, though one with leading zeros counts as a name. Search domains aren't applied, and a missing port is the scheme's default, whatever the service's environment says.
- A string is unparsed if it has a space, a `#`, a stray `%`, an `@` other than the one before the host, a bracket in its user or password (or after `jdbc:`, a comma), or an option with no `=`. So is one that uses a socket or a service file, names no host, has a `hostaddr` that isn't an IP address, repeats an option that chooses the server, or is in libpq's `key=value` form.
- A string is also unparsed if it has a `+driver`, or an option that isn't ignored, that src/drivers.stet doesn't list. The values of options that don't choose the server aren't checked.
- So is one with a value of `target_session_attrs` or `targetServerType` that src/drivers.stet doesn't list for it. It's told to correct that value, in place of being told to list options, even if it has an unknown option too. It doesn't displace any other reason for being unparsed, such as a bad host.
- In a MySQL or MariaDB URL, `localhost` counts as a socket, as it does for their own clients.
- The inventory is refused if it has an unknown field, a loop of aliases or of dependencies, a repeated alias or service, a `lowest_ttl_seconds` above its alias's `ttl_seconds`, a dependency that isn't listed, or a primary that's the same server as another of its databases. So is one whose `new_primary` leads to a standby today and to another machine after the switch, and one with a service name or location that looks as if it holds a password.

With `ignored_options`:
- An option's name is matched once it's percent-decoded.
- A listed option that src/drivers.stet doesn't know is taken on trust, even if it does choose the server.

With `--prepare`:
- Each alias whose own answers change is lowered to its `lowest_ttl_seconds`, if that's lower, whether or not a service uses it.
- An edit can be made beforehand if its string is parsed and doesn't accept only a standby, each of its hosts, overridden or not, leads only to the two primaries before the switch and after, and a host that it dials can lead to the old primary today.
- Such an edit makes a suitable alias the only host. That's one which, on the old primary's port, leads only to the old primary today and only to the new one afterward.
- An alias named `localhost` is passed over for a service with a MySQL or MariaDB string to edit, as one with which it would need a restart. Those clients take that name for a socket.
- Services are decided one by one, with the TTLs lowered and their dependencies already decided. A service's required edits all move to one alias, or are all left for the switch. Among the suitable aliases with which it needs no restart during the switch, it takes the one with the shortest interruption as printed, and on a tie the first listed.
- Its edits are left for the first of these reasons that applies: one can't be made beforehand, no alias is suitable, it would need a restart anyway, or it would be back later than if they were left. An equal time is good enough.
- Each service that's edited beforehand is restarted beforehand. Those restarts are timed, ordered and worded like the switch's, but count from 0s and wait only for dependencies, direct or not.
- The switch may begin when the last of those restarts is over, or after the longest of the lowered aliases' old TTLs if that's later.
- The usual report follows, as for an inventory with those TTLs lowered and those edits made. The exit code is the same as without the option, so it's 1 even if every edit can be made beforehand.
