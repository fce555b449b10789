# Notes

## Open questions
- **Does a remembered answer count as falling back?** Until an alias's old answer expires, any service that uses it may dial the old primary. If that counted, no alias could ever be ready. So a writer is judged by where it goes once the answers have expired, and the plan says how long the old primary has to stay stopped.
- **Is a writer safe if it lists both primaries, with `target_session_attrs=read-write`?** We say no, since the old primary may come back writable.
- **Which host counts when a query option overrides it?** The option's, as in libpq. But some drivers ignore such options, so a writer is ready only if the overridden host leads to the new primary too.
- **What is predicted for a string that can't be parsed, or a host that the inventory doesn't name?** The spec has three predictions, and any of them would be a guess. We say "unknown", and require an edit.
- **Which databases?** The spec names none. We read the URLs of PostgreSQL, MySQL and MariaDB, with or without `jdbc:`.

## Rules that must always hold
1. A writer is called ready only if it can reach the new primary and can't fall back to the old one.
2. A service restarts only after those it depends on are back.
3. No service is restarted while it could still be given an alias's old answer.
4. A password is never printed.
5. A string that can't be parsed is identified only by its location, and is never called ready.
6. The interruption that's printed allows for every remembered answer, and for every service that's depended on.
