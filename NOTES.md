# Notes

## Open questions
- **Does a remembered answer count as falling back?** Until an alias's old answer expires, any service that uses it may dial the old primary. If that counted, no alias could ever be ready. So a writer is judged by where it goes once the answers have expired, and the plan says how long the old primary has to stay stopped.
- **Is a writer safe if it lists both primaries, with `target_session_attrs=read-write`?** We say no, since the old primary may come back writable.
- **Which host counts when a query option overrides it?** The option's, as in libpq. But some drivers ignore such options, so a writer is ready only if the overridden host leads to the new primary too.
- **What is predicted for a string that can't be parsed, or a host that the inventory doesn't name?** The spec has three predictions, and any of them would be a guess. We say "unknown", and require an edit.
- **Can a string with an option that we don't know be ready?** We say no, since it may choose the server, as `localSocket` and `socketFactory` do. So a harmless option that's missing from src/drivers.stet makes a string "unknown", until it's added there or left out of the inventory.
- **Should a reader be ready if only an option sends it to the new primary?** We say yes for `old/shop?host=new`, with a warning and no edit, though a driver that ignores the option stays behind. It could be "unknown", as a writer is.
- **Should a string be checked against its own driver?** The inventory doesn't say which driver reads it, so we accept what any of them would. `?password=abc==` and `?useSSL=true` are ready, though libpq refuses both. We also can't see a proxy that chooses the server by the user's name, or by `options=endpoint%3D…`.
- **Should a location be allowed to hold any text?** It's printed as it's written, so a password that the guess in README.md misses, as in `DB_AUTH=sekr` or `app:sekr`, is printed too. Allowing only `FILE:LINE` would stop most of those, but would refuse `vault:secret/db`. The guess also refuses some harmless ones, such as `token-service/.env:DATABASE_URL`.
- **May a refusal give a position in the file?** We say yes, since it's needed to find the mistake, though it can give away the length of a password before it.
- **Is a needless restart acceptable?** We ask for one in two such cases: a service that keeps answers forever and dials a floating IP address, which it never looks up, and a reader that doesn't reconnect and lists only the standby and another database.
- **What if an alias moves from one of the other databases to another?** We say "unaffected", and plan no restart, though an open connection or an answer that's kept forever stays on the first.
- **Which databases?** The spec names none. We read the URLs of PostgreSQL, MySQL and MariaDB, with or without `jdbc:`.

## Rules that must always hold
1. A writer is called ready only if it can reach the new primary and can't fall back to the old one.
2. A service restarts only after those it depends on are back.
3. No service is restarted while it could still be given an alias's old answer.
4. A password is never printed.
5. A string that can't be parsed is identified only by its location, and is never called ready.
6. The interruption that's printed allows for every remembered answer, and for every service that's depended on.

## Other rules
- A service gets the worst prediction of its connections. A dependency lengthens its interruption, but doesn't change its prediction or make it restart.
- A reader is ready if any host that it dials can reach the new primary. If another leads to the old one, even one that an option overrides, it gets a warning.
- A writer that can end up on one of the other databases, as well as on a primary, stays behind.
- A string that leads to another database and an unknown server, but to neither primary, is "unknown".
- A connection that only accepts a standby (`target_session_attrs=standby` or `read-only`, `targetServerType=secondary` or `slave`) stays behind, unless it's for the other databases.
- Only the old primary closes its connections. So a service needs a restart if its alias moves to the new primary from another database or an unknown server, or if a mix of old and new answers could lead to one, however short their TTLs.
- A connection that was on the standby all along needs no restart. A reader there isn't interrupted.
- TTLs along a chain of aliases overlap, so the longest one that changes counts. A service's own cache is added to that.
- A connection to another database is "unaffected" even if its aliases change, but their old answers count toward its service's times. A service that keeps answers forever isn't restarted or interrupted for that, and stays on the database that it had.
- A service with an unparsed string is timed by the slowest alias that changes, since it may turn out to use any.
- The suggested host is the string's first that leads only to the new primary, or else the new primary itself.
- Every machine that a primary's name leads to is taken to be that one server, so it mustn't be the name of a pool.
- Hosts are compared without regard to case, a final dot or how an IP address is spelled, though one with leading zeros counts as a name. Search domains aren't applied, and a missing port is the scheme's default, whatever the service's environment says.
- A string is unparsed if it has a space, a `#`, a stray `%`, an `@` other than the one before the host, a bracket in its user or password (or after `jdbc:`, a comma), or an option with no `=`. So is one that uses a socket or a service file, names no host, has a `hostaddr` that isn't an IP address, repeats an option that chooses the server, or is in libpq's `key=value` form.
- A string is also unparsed if it has an option, a `+driver`, or a value of `target_session_attrs` or `targetServerType` that src/drivers.stet doesn't list for it. The values of options that don't choose the server aren't checked.
- In a MySQL or MariaDB URL, `localhost` counts as a socket, as it does for their own clients.
- The inventory is refused if it has an unknown field, a loop of aliases or of dependencies, a repeated alias or service, a dependency that isn't listed, or a primary that's the same server as another of its databases. So is one whose `new_primary` leads to a standby today and to another machine after the switch, and one with a service name or location that looks as if it holds a password.
