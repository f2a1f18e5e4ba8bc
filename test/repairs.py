#!/usr/bin/env python3
"""Damages and repairs every folder of the largest allowed group, on the built server."""
from concurrent.futures import ThreadPoolExecutor

from harness import MAX_FOLDERS, STATIONS, Client, edit_in_parallel, long_name, start_server


def report_all(report):
    """Has ten stations report all that they can get, and returns each one's ids in order."""
    def report_share(name):
        station, ids = Client("STATION", name), []
        while (reply := station.ask("NEXT 0")) != "NONE":
            ids.append(reply.split()[1])
            station.expect(f"{report} {ids[-1]}")
        return ids

    with ThreadPoolExecutor(10) as pool:
        return list(pool.map(report_share, STATIONS[:10]))


server = start_server()
try:
    ids = [f"{number:064}" for number in range(MAX_FOLDERS)]
    edit_in_parallel([f"ADD {id} {long_name(0)}" for id in ids])
    damaged = report_all("DAMAGED")
    assert sorted(sum(damaged, [])) == ids, "a folder was skipped or sent twice"
    edit_in_parallel([f"REPAIRED {id}" for id in reversed(ids)])
    Client().expect(f"SYNONYM {long_name(0)} = {long_name(1)}")

    server.kill()
    server.wait()
    server = start_server()
    Client().expect("COUNT", f"OK waiting={MAX_FOLDERS} held=0 out=0 imaged=0 damaged=0")
    assert report_all("IMAGED") == damaged, "a folder was skipped, out of order or at another station"
finally:
    server.kill()
