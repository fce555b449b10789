#!/usr/bin/env python3
"""Runs the built program with many ignored options, and compares it with trimming them by hand."""
import json
import os
import subprocess

COUNT = 20_000


def run(query_for, ignored):
    services = [
        {
            "name": f"s{n}",
            "restart_seconds": 60,
            "reconnects": True,
            "dns_cache_seconds": 0,
            "connections": [
                {"location": "env:1", "role": "writer", "url": f"postgres://u@db/x?{query_for(n)}"},
                {"location": "env:2", "role": "reader", "url": f"postgres://u@old/x?{query_for(n)}"},
            ],
        }
        for n in range(COUNT)
    ]
    inventory = {
        "old_primary": "old:5432",
        "new_primary": "new:5432",
        "promotion_seconds": 0,
        "aliases": [{"name": "db", "before": ["old"], "after": ["new"], "ttl_seconds": 60}],
        "ignored_options": ignored,
        "services": services,
    }
    done = subprocess.run([os.environ["PROGRAM"], "--prepare"], input=json.dumps(inventory), capture_output=True, text=True)
    assert (done.returncode, done.stderr) == (1, ""), done.stderr
    return done.stdout


names = [f"OPTION{n}" for n in range(COUNT)]
report = run(lambda n: f"option{n}=hunter2&target_session_attrs=any", names)
assert report.count(": ready\n") == 2 * COUNT
assert report == run(lambda n: "", [])
