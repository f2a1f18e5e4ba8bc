#!/usr/bin/env python3
"""Runs the built server on real sockets, with many stations and the largest allowed group of names."""
from concurrent.futures import ThreadPoolExecutor

from harness import MAX_FOLDERS, MAX_NAMES, STATIONS, Client, edit_in_parallel, long_name, start_server

SHARE = 50  # how many folders each station takes in check_busy_stations


def photograph_all(name):
    station, ids = Client("STATION", name), []
    while (reply := station.ask("NEXT 1")) != "NONE":
        ids.append(reply.split()[1])
        station.expect(f"IMAGED {ids[-1]}")
    return ids


def check_many_stations():
    ids = [f"F{number:03}" for number in range(500)]
    edit_in_parallel([f"ADD {id} Rosaceae Rosa {id}" for id in reversed(ids)])
    with ThreadPoolExecutor(len(STATIONS)) as pool:
        shares = list(pool.map(photograph_all, STATIONS))

    assert sorted(sum(shares, [])) == ids, "a folder was skipped or sent twice"
    assert all(share == sorted(share) for share in shares), "a station's folders were out of order"


def check_busy_stations():
    """On a busy server, a station's change may run before that of one ahead of it in line."""
    def photograph_share(name):
        station = Client("STATION", name)
        for _ in range(SHARE):
            reply = station.ask("NEXT 0")
            assert reply.startswith("OK "), f"{name} got {reply!r} while folders were waiting"
            station.expect(f"IMAGED {reply.split()[1]}")

    edit_in_parallel([f"ADD B{number} Poaceae Poa annua" for number in range(SHARE * len(STATIONS))])
    with ThreadPoolExecutor(len(STATIONS)) as pool:
        list(pool.map(photograph_share, STATIONS))


def check_largest_group():
    # Linking from the accepted end makes one chain of all the names.
    curator, root = Client(), long_name(0)
    edit_in_parallel([f"SYNONYM {long_name(n)} = {long_name(n - 1)}" for n in range(1, MAX_NAMES)])
    edit_in_parallel([f"ADD {n:064} {long_name(n % MAX_NAMES)}" for n in range(MAX_FOLDERS)])

    leaf = long_name(MAX_NAMES - 1)
    curator.expect(f"CHAIN {leaf}", f"OK {MAX_NAMES}")
    assert [curator.read_line() for _ in range(MAX_NAMES)][-1] == root
    curator.expect(f"SYNONYM {root} = {leaf}", "ERR cycle")
    curator.expect(f"SYNONYM One more name = {root}", "ERR crowded")
    curator.expect(f"ADD one-more {leaf}", "ERR crowded")


def check_joining_groups():
    """Cuts the largest group in two, and joins it again with a folder or a name too many."""
    curator, middle, leaf = Client(), long_name(MAX_NAMES // 2), long_name(MAX_NAMES - 1)
    join = f"SYNONYM {middle} = {long_name(MAX_NAMES // 2 - 1)}"
    curator.expect(f"ACCEPT {middle}")

    # A folder that's done still counts.
    station = Client("STATION", STATIONS[0])
    station.expect(f"IMAGED {station.ask('NEXT').split()[1]}")
    curator.expect(f"ADD one-more {leaf}")
    curator.expect(join, "ERR crowded")
    curator.expect("FOLDER one-more", f"OK one-more waiting - {leaf} = {middle}")
    curator.expect("REMOVE one-more")

    curator.expect(f"SYNONYM One more name = {leaf}")
    curator.expect(join, "ERR crowded")
    curator.expect("ACCEPT One more name")
    curator.expect(join)


def check_largest_changes():
    """Each edit after the first refiles all of the group, or nearly, and has to fit in one change."""
    curator, root, leaf = Client(), long_name(0), long_name(MAX_NAMES - 1)
    curator.expect(f"ACCEPT {leaf}")
    curator.expect(f"SYNONYM {root} = {leaf}")
    curator.expect(f"FOLDER {1:064}", f"OK {1:064} waiting - {long_name(1)} = {leaf}")
    curator.expect(f"DISPUTE {leaf}")


def check_respelling():
    """The largest group is now full and disputed, and this is its accepted name."""
    curator, leaf = Client(), long_name(MAX_NAMES - 1)
    assert leaf.upper() != leaf
    curator.expect(f"NAME {leaf.upper()}")
    curator.expect(f"DISPUTE {leaf}")
    curator.expect(f"FOLDER {1:064}", f"OK {1:064} held - {long_name(1)} = {leaf.upper()}")


server = start_server()
try:
    check_many_stations()
    check_busy_stations()
    check_largest_group()
    check_joining_groups()
    check_largest_changes()
    check_respelling()

    server.kill()
    server.wait()
    server = start_server()
    curator, imaged = Client(), 501 + SHARE * len(STATIONS)
    curator.expect("COUNT", f"OK waiting=0 held={MAX_FOLDERS - 1} out=0 imaged={imaged} damaged=0")
    curator.expect(f"SETTLE {long_name(MAX_NAMES - 1)}")
    curator.expect("COUNT", f"OK waiting={MAX_FOLDERS - 1} held=0 out=0 imaged={imaged} damaged=0")

    server.terminate()
    assert server.wait(30) == 0, "the server didn't stop cleanly"
finally:
    server.kill()
