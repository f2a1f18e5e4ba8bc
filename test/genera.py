#!/usr/bin/env python3
"""Moves and disputes large genera on the built server."""
from harness import (
    MAX_FOLDERS, MAX_NAMES, Client, Server, edit_in_parallel, expect_counts, long_name, long_word,
)

GENUS_NAMES, GENUS_FOLDERS = 5_000, 20_000  # what it must be possible to move and dispute
GROWN_FOLDERS = 60_000  # With long names, this is more than the store's usual limit on a change.


def check_large_genus(server):
    genus = "Leguminosae Astragalus"
    edit_in_parallel([f"ADD L{n} {genus} s{n % GENUS_NAMES}" for n in range(GENUS_FOLDERS)])
    curator = Client()
    curator.expect(f"MOVE {genus} = Fabaceae")
    curator.expect(f"DISPUTE {genus}")

    server.kill_and_restart()
    expect_counts(waiting=0, held=GENUS_FOLDERS)
    curator = Client()
    curator.expect(f"SETTLE {genus}")
    curator.expect(f"UNMOVE {genus}")
    expect_counts(waiting=GENUS_FOLDERS, held=0)


def check_one_long_chain():
    """The move joins all of a genus's names in one chain, which has as many as its quota allows."""
    curator, last = Client(), GENUS_NAMES - 1
    assert 2 * GENUS_NAMES == MAX_NAMES
    edit_in_parallel([f"SYNONYM New g s{n} = Old g s{n + 1}" for n in range(last)])
    curator.expect("ADD first Old g s0")

    curator.expect(f"SYNONYM New g s{last} = Old g s0")
    curator.expect("MOVE Old g = New", "ERR cycle")
    curator.expect(f"SYNONYM New g s{last} = One more name")
    curator.expect("MOVE Old g = New", "ERR crowded")
    curator.expect("GENUS Old g", "OK moved=- disputed=no")
    curator.expect(f"ACCEPT New g s{last}")
    curator.expect("MOVE Old g = New")
    curator.expect("DISPUTE Old g")
    curator.expect("FOLDER first", f"OK first held - Old g s0 = New g s{last}")

    # A new name in a moved genus would join the full group, but a known one can be respelled.
    curator.expect("NAME Older g other")
    curator.expect("MOVE Older g = Old")
    curator.expect("NAME Older g s0", "ERR crowded")
    curator.expect("ADD one-more Older g s0", "ERR crowded")
    curator.expect("CHAIN Older g s0", "ERR missing")
    curator.expect("NAME OLD G S0")

    curator.expect("SETTLE Old g")
    curator.expect("UNMOVE Old g")
    curator.expect("FOLDER first", "OK first waiting - OLD G S0 = OLD G S0")
    curator.expect("REMOVE first")


def check_folder_quota():
    curator = Client()
    edit_in_parallel([f"ADD Q{n} Full g a" for n in range(MAX_FOLDERS)])
    curator.expect("ADD one-more Small g a")
    curator.expect("MOVE Small g = Full", "ERR crowded")
    curator.expect("MOVE Full g = Small", "ERR crowded")
    curator.expect("REMOVE one-more")
    curator.expect("MOVE Full g = Small")


def check_grown_genus(server):
    """A genus is moved and disputed while it's small, and both can be undone once it has grown."""
    curator, genus = Client(), f"{long_word(0)} {long_word(0)}"
    curator.expect(f"NAME {long_name(0)}")
    curator.expect(f"MOVE {genus} = {long_word(1)}")
    curator.expect(f"DISPUTE {genus}")
    edit_in_parallel([f"ADD {n:064} {genus} {long_word(n % GENUS_NAMES)}" for n in range(GROWN_FOLDERS)])

    others = GENUS_FOLDERS + MAX_FOLDERS
    expect_counts(waiting=others, held=GROWN_FOLDERS)
    curator.expect(f"SETTLE {genus}")
    curator.expect(f"UNMOVE {genus}")
    curator.expect(f"DISPUTE {long_name(0)}")

    server.kill_and_restart()
    held = GROWN_FOLDERS // GENUS_NAMES
    expect_counts(waiting=others + GROWN_FOLDERS - held, held=held)
    Client().expect(f"FOLDER {0:064}", f"OK {0:064} held - {long_name(0)} = {long_name(0)}")


with Server() as server:
    check_large_genus(server)
    check_one_long_chain()
    check_folder_quota()
    check_grown_genus(server)
