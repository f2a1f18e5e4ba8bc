#!/usr/bin/env python3
"""Builds and edits the largest group of names and folders that the quotas allow, on the built server."""
from harness import (
    MAX_FOLDERS, MAX_NAMES, STATIONS, Client, Server, edit_in_parallel, expect_counts, long_name,
)


def check_largest_group():
    # Linking from the accepted end makes one chain of all the names.
    curator, root = Client(), long_name(0)
    edit_in_parallel([f"SYNONYM {long_name(n)} = {long_name(n - 1)}" for n in range(1, MAX_NAMES)])
    edit_in_parallel([f"ADD {n:064} {long_name(n % MAX_NAMES)}" for n in range(MAX_FOLDERS)])

    leaf = long_name(MAX_NAMES - 1)
    curator.expect(f"CHAIN {leaf}", f"OK {MAX_NAMES}")
    assert [curator.read_line() for _ in range(MAX_NAMES)][-1] == root
    curator.expect(f"SYNONYM {root} = {leaf}", "ERR cycle")
    curator.expect(f"SYNONYM One more name = {root}", "ERR crowded")
    curator.expect(f"ADD one-more {leaf}", "ERR crowded")


def check_joining_groups():
    """Cuts the largest group in two, and joins it again with a folder or a name too many."""
    curator, middle, leaf = Client(), long_name(MAX_NAMES // 2), long_name(MAX_NAMES - 1)
    join = f"SYNONYM {middle} = {long_name(MAX_NAMES // 2 - 1)}"
    curator.expect(f"ACCEPT {middle}")

    # A folder that's done still counts.
    station = Client("STATION", STATIONS[0])
    station.expect(f"IMAGED {station.ask('NEXT').split()[1]}")
    curator.expect(f"ADD one-more {leaf}")
    curator.expect(join, "ERR crowded")
    curator.expect("FOLDER one-more", f"OK one-more waiting - {leaf} = {middle}")
    curator.expect("REMOVE one-more")

    curator.expect(f"SYNONYM One more name = {leaf}")
    curator.expect(join, "ERR crowded")
    curator.expect("ACCEPT One more name")
    curator.expect(join)


def check_largest_changes():
    """Each edit after the first refiles all of the group, or nearly, and has to fit in one change."""
    curator, root, leaf = Client(), long_name(0), long_name(MAX_NAMES - 1)
    curator.expect(f"ACCEPT {leaf}")
    curator.expect(f"SYNONYM {root} = {leaf}")
    curator.expect(f"FOLDER {1:064}", f"OK {1:064} waiting - {long_name(1)} = {leaf}")
    curator.expect(f"DISPUTE {leaf}")


def check_respelling():
    """The largest group is now full and disputed, and this is its accepted name."""
    curator, leaf = Client(), long_name(MAX_NAMES - 1)
    assert leaf.upper() != leaf
    curator.expect(f"NAME {leaf.upper()}")
    curator.expect(f"DISPUTE {leaf}")
    curator.expect(f"FOLDER {1:064}", f"OK {1:064} held - {long_name(1)} = {leaf.upper()}")


with Server() as server:
    check_largest_group()
    check_joining_groups()
    check_largest_changes()
    check_respelling()

    # `check_joining_groups` imaged one folder, and the dispute holds back the rest.
    server.kill_and_restart()
    expect_counts(held=MAX_FOLDERS - 1, imaged=1)
    Client().expect(f"SETTLE {long_name(MAX_NAMES - 1)}")
    expect_counts(waiting=MAX_FOLDERS - 1, imaged=1)
    server.stop_cleanly()
