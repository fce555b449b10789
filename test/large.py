#!/usr/bin/env python3
"""Runs the built program on an inventory far larger than a startup's."""
import json
import os
import subprocess

COUNT = 20_000
CHAIN = 50

aliases = [{"name": f"link{n}", "before": [f"link{n + 1}"], "ttl_seconds": 900} for n in range(CHAIN)]
aliases.append({"name": f"link{CHAIN}", "before": ["old"], "after": ["new"], "ttl_seconds": 60})
aliases += [{"name": f"db{n}", "before": ["link0"], "ttl_seconds": 5} for n in range(COUNT)]

# Each service depends on the next, so the restart order is the reverse of the list.
services = [
    {
        "name": f"s{n}",
        "depends_on": [f"s{n + 1}"] if n + 1 < COUNT else [],
        "restart_seconds": 1,
        "reconnects": False,
        "dns_cache_seconds": 0,
        "connections": [
            {"location": "env:1", "role": "writer", "url": f"postgres://u:hunter2@db{n}/x"},
            {"location": "env:2", "role": "writer", "url": f"postgres://u:hunter2@own{n}/x"},
            {"location": "env:3", "role": "reader", "url": "postgres://u:[REDACTED]@new/x"},
        ],
    }
    for n in range(COUNT)
]

inventory = {
    "old_primary": "old:5432",
    "new_primary": "new:5432",
    "other_databases": [f"own{n}:5432" for n in range(COUNT)],
    "promotion_seconds": 0,
    "aliases": aliases,
    "services": services,
}

run = subprocess.run([os.environ["PROGRAM"]], input=json.dumps(inventory), capture_output=True, text=True)
assert (run.returncode, run.stderr) == (1, ""), run.stderr
assert run.stdout.count("env:1: needs a restart") == COUNT
assert run.stdout.count("env:2: unaffected") == COUNT
assert run.stdout.count("env:3: unknown") == COUNT
assert "  1. s19999 at 1m, with its edits\n" in run.stdout
assert "  20000. s0 at 5h34m19s, after s1, with its edits\n" in run.stdout
assert "hunter" not in run.stdout
