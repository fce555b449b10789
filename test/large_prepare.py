#!/usr/bin/env python3
"""Runs --prepare with many services to move, and as many suitable aliases, no two alike."""
import json
import os
import subprocess

COUNT = 20_000
CHAIN = 50

aliases = [{"name": f"link{n}", "before": [f"link{n + 1}"], "ttl_seconds": 900} for n in range(CHAIN)]
aliases.append({"name": f"link{CHAIN}", "before": ["new"], "ttl_seconds": 900})

# Once they're lowered, each is faster than those before it.
aliases += [
    {"name": f"db{n}", "before": ["old"], "after": ["link0"], "ttl_seconds": COUNT, "lowest_ttl_seconds": COUNT - 1 - n}
    for n in range(COUNT)
]

# Each service depends on the one before, and has a shorter cache. So s0 needs the fastest alias, and
# the others have more and more time to spare.
services = [
    {
        "name": f"s{n}",
        "depends_on": [f"s{n - 1}"] if n > 0 else [],
        "restart_seconds": COUNT,
        "reconnects": True,
        "dns_cache_seconds": COUNT - n,
        "connections": [
            {"location": "env:1", "role": "writer", "url": "postgres://u:hunter2@old/x"},
            {"location": "env:2", "role": "reader", "url": "postgres://u:hunter2@new/x"},
        ],
    }
    for n in range(COUNT)
]

inventory = {
    "old_primary": "old:5432",
    "new_primary": "new:5432",
    "promotion_seconds": 0,
    "aliases": aliases,
    "services": services,
}

run = subprocess.run([os.environ["PROGRAM"], "--prepare"], input=json.dumps(inventory), capture_output=True, text=True)
assert (run.returncode, run.stderr) == (1, ""), run.stderr
edits = "".join(f"  env:1 (s{n}): make db{COUNT - 1 - n}:5432 the only host\n" for n in range(COUNT))
assert f"Edits to make beforehand\n{edits}\n" in run.stdout
assert run.stdout.count(": from 5h33m20s to ") == COUNT
assert "  20000. s19999 at 111105h33m20s, after s19998, with its edits\n" in run.stdout
assert "Begin the switch no sooner than 111111h6m40s after" in run.stdout
assert run.stdout.count("env:1: ready") == COUNT
assert run.stdout.endswith("which is expected by 5h33m20s.\n")
assert "hunter" not in run.stdout
