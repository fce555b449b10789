# Reviews

## 2027-01-08, at 63fb0ea
A second review of the same code. One more bug was found, also on a narrow input. The `localhost` bug below is still there.

### Bug: an "unaffected" writer can be left on the new primary, with no warning
`shared` is moved to the new primary, so `stats`, which pointed to it, is pointed straight at its own database.
```json
{"old_primary": "old:5432", "new_primary": "new:5432", "other_databases": ["other:5432"], "promotion_seconds": 30,
 "aliases": [{"name": "stats", "before": ["shared"], "after": ["other"], "ttl_seconds": 300},
             {"name": "shared", "before": ["other"], "after": ["new"], "ttl_seconds": 5}],
 "services": [{"name": "app", "restart_seconds": 10, "reconnects": true, "dns_cache_seconds": 0,
   "connections": [{"location": ".env:1", "role": "writer", "url": "postgres://u:p@stats/metrics"}]}]}
```
- **The right answer** has the warning "It may stay connected to a server that isn't stopped." For nearly five minutes, the old answer for `stats` and the new one for `shared` lead to the new primary. A connection that's opened then writes to the wrong server, and nothing closes it. NOTES.md says that an unaffected connection which could be left on a server that isn't stopped is warned of that. It adds "by the same rule as any other", but that rule only lets the new primary pass because the other connections are meant to end there.
- **The program** prints "unaffected, up to 5m30s" and "stats:5432: another database (remembered for 5m)", with no warning, and exits with 0. It does the same with `--prepare`. If `shared` moves to a second of the other databases instead, it does warn.

### For the owner to decide
Each of these was run. They follow a written rule, but could hurt a user. `old`, `new`, `other` and `db` are as in the review below.

1. **`--prepare` can move a service to a name that only another machine knows.** README.md lets an alias be a hosts file entry, but the inventory can't say whose. With `db` at a lowest TTL of 5s, and one machine's entry `backup-box-db` at 0s, a writer at `old/shop` is moved to `backup-box-db` and restarted. It would be down before the switch begins. A PostgreSQL string is moved to an alias named `localhost` in the same way. Should an alias be able to say that it's not for everyone?
2. **`--prepare` prefers a floating address, even for a string that checks the server's name.** With equal TTLs and a cache of 30s, a writer at `old/shop?sslmode=verify-full` is moved to `10.0.0.9` rather than `db`, though a certificate seldom covers an IP address. README.md and `--help` say that certificates aren't checked, but the report doesn't.
3. **A reader whose first host is another server is ready, with no warning.** At `other,db/shop` it reads from `other`. At `mystery,db/shop`, the unknown host could be the old primary under another name, and there's no stale-data warning.
4. **A second standby can't be described.** With it listed as `other`, a reader at `new,other/shop?target_session_attrs=standby` stays behind, and is told to remove the option. As it stands it would move to that standby, and once edited it reads from the primary.
5. **Some options can't be listed, though the edit says to.** A string with `pool[max]=5` is told to list it in `ignored_options`, and an inventory that does so is refused.

### What was tried, and held
- 600 random inventories of 30 services, with chains of names and floating addresses, against a separate lookup that mixes old and new answers. No ready connection could be stranded. Neither a ready service nor one that only needs a restart was timed before its lookups had settled, and none came before its dependencies. Shuffling the services and aliases changed no prediction or time, with or without `--prepare`. The bug above was the only mismatch.
- The release build, copied to a path with a space, found by PATH, with an empty environment, and with a hostile `PYTHONPATH` or working folder. Closed standard streams, a slow pipe, missing Python files, and 30 runs at once. With its Python process killed midway, it starts another and finishes.
- Passwords that break the JSON with a quote, a backslash, half a surrogate pair or a bad byte. No refusal repeats them. Odd spellings of numbers, IPv6 zones, Unicode names, and times of 0.
- A pool of 250 machines for 2,000 services, 100 layers of forking aliases, a million dependencies, a loop of 20,000 services and a 20 MB URL. Each takes 4 s at most, with or without `--prepare`.

No database, driver or resolver was run.

## 2027-01-08, at 03a5a88
One bug was found, on a narrow input.

### Bug: a MySQL string is told to use `localhost`
```json
{"old_primary": "localhost:3306", "new_primary": "localhost:3307", "promotion_seconds": 30,
 "aliases": [{"name": "localhost", "before": ["127.0.0.1"], "ttl_seconds": 0}],
 "services": [{"name": "app", "restart_seconds": 10, "reconnects": true, "dns_cache_seconds": 0,
   "connections": [{"location": ".env:1", "role": "writer", "url": "mysql://u:p@127.0.0.1:3306/shop"}]}]}
```
- **The right answer** is an edit that takes the writer to the new primary, such as one to `127.0.0.1:3307`, which the program calls ready. README.md says that a suggested host can lead nowhere else. By NOTES.md, `localhost` in a MySQL URL is a socket, which on this machine may well be the old primary's.
- **The program** prints "make localhost:3307 the only host" and "up to 40s, once edited", with no warning and no "check again". It does the same with `--prepare`. Given the string with that edit made, it calls it "unknown" and says to write the host as an IP address.

### For the owner to decide
Each of these was run. They follow a ticket or a written rule, but could hurt a user. `old` and `new` are the primaries, `other` is another database, and the alias `db` moves from `old` to `new`.

1. **With `host` or `port` ignored, an edit can move a writer off another database.** With `host` listed, `--prepare` tells a writer at `postgres://old/shop?host=other` to make `db` its only host and drop the option, beforehand. Its writes then go to a different database, and the report never mentions `other`. The same goes for `old/shop?port=5433` with `port` listed, where `old:5433` is another database. With no list, that edit is left for the switch, and the report says "It can end up on another database." Should such a string be "unknown"?
2. **A reader that keeps answers forever is ready at a name for both servers.** With an unchanging alias for `["old", "new"]`, it's "ready, up to 30s", with only the stale-data warning. If the answer that it kept is `old`, it doesn't come back until it's restarted. Should a service's cache count for such a name, as it does for one that changes?
3. **With `target_session_attrs` ignored, a reader that only accepts a standby can be ready.** At `new/shop?target_session_attrs=standby`, it gets exit code 0. At `replica,old/shop` with that option, where `replica` moves from `new` to `old`, `--prepare` moves it to `db`. It would refuse that server from its restart beforehand, and so be down before the switch begins.
4. **An ignored `host` can hide the stale-data warning.** A reader at `db/shop?host=old,db` loses that warning once `host` is listed, though it dials `old` first.
5. **A driver's default host isn't judged.** With the old primary at `127.0.0.1:3306`, a writer at `jdbc:mysql://127.0.0.1/shop?host=db` is "unknown", since its driver may ignore the option. One at `jdbc:mysql:///shop?host=db` is ready, though such a driver would dial the same machine.
6. **The open question in NOTES.md stands.** Against the ticket's "as if the listed options weren't in it", listing `host` leaves a reader at `db/shop?host=old` "unknown", and listing `port` does the same for `db/shop?port=5432&port=5432`.

These limits are already written down as rules, and behave as described:
- A writer is ready with an ignored `socksProxyHost=old`, with `options=endpoint%3Dold`, or with `password=abc==`, which libpq refuses.
- A reader at `old/shop?host=old,new` is ready.
- If `new_primary` names a pool, a writer at any one of its machines is ready.
- The locations `DB_AUTH=sekr`, `mysql -psekr` and `password:1234` are printed.

### What was tried, and held
- 40,000 generated and damaged writers' URLs, under six lists of ignored options. Each that was called ready, and that libpq's own parser accepts, leads only to the new primary by libpq's reading. No password was printed, and nothing panicked. No MySQL or JDBC driver was run.
- 400 random inventories of 25 services. Adding an ignored option changes no report. Restarts follow their dependencies, beforehand too. Each edit of the hosts mends its string, and `--prepare` ends with the report for the inventory with its steps done.
- A password, a wrong type and an extreme number in each field, passwords in the arguments, and bad entries in `ignored_options`. No refusal repeats them.
- An inventory that's empty, cut short, doubled or in UTF-16, or has a BOM or a repeated key. The report as input, a link to the program, and a full disk.
- 20,000 services, aliases, dependencies, connections, hosts or options take 3 s at most. A chain of 5,000 aliases takes 5 s with `--prepare`.
