#!/usr/bin/env python3
"""Has many stations work through the queue at once, on the built server."""
from harness import STATIONS, Server, edit_in_parallel, expect_counts, report_folders

ORDERED_FOLDERS = 500  # how many the stations divide among them in check_order
SHARE = 50  # how many each station takes in check_busy_stations


def check_order():
    ids = [f"F{number:03}" for number in range(ORDERED_FOLDERS)]
    edit_in_parallel([f"ADD {id} Rosaceae Rosa {id}" for id in reversed(ids)])
    shares = report_folders(STATIONS, "IMAGED", seconds=1)
    assert sorted(sum(shares, [])) == ids, "a folder was skipped or sent twice"
    assert all(share == sorted(share) for share in shares), "a station's folders were out of order"


def check_busy_stations():
    """On a busy server, a station's change may run before that of one ahead of it in line."""
    edit_in_parallel([f"ADD B{number} Poaceae Poa annua" for number in range(SHARE * len(STATIONS))])
    shares = report_folders(STATIONS, "IMAGED", limit=SHARE)
    assert all(len(share) == SHARE for share in shares), "a station got NONE while folders were waiting"


with Server() as server:
    check_order()
    check_busy_stations()

    server.kill_and_restart()
    expect_counts(imaged=ORDERED_FOLDERS + SHARE * len(STATIONS))
    server.stop_cleanly()
