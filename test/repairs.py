#!/usr/bin/env python3
"""Damages and repairs every folder of the largest allowed group, on the built server."""
from harness import (
    MAX_FOLDERS, STATIONS, Client, Server, edit_in_parallel, expect_counts, long_name, report_folders,
)

with Server() as server:
    stations = STATIONS[:10]
    ids = [f"{number:064}" for number in range(MAX_FOLDERS)]
    edit_in_parallel([f"ADD {id} {long_name(0)}" for id in ids])
    damaged = report_folders(stations, "DAMAGED")
    assert sorted(sum(damaged, [])) == ids, "a folder was skipped or sent twice"
    edit_in_parallel([f"REPAIRED {id}" for id in reversed(ids)])
    Client().expect(f"SYNONYM {long_name(0)} = {long_name(1)}")

    server.kill_and_restart()
    expect_counts(waiting=MAX_FOLDERS)
    imaged = report_folders(stations, "IMAGED")
    assert imaged == damaged, "a folder was skipped, out of order or at another station"
