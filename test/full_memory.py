#!/usr/bin/env python3
"""Fills the built server's memory with folders, and then opens and closes disputes."""
from concurrent.futures import ThreadPoolExecutor
from itertools import count

from harness import STATIONS, Client, edit_in_parallel, start_server

MEMORY = "30M"


def add_until_full(prefix):
    curator = Client()
    for number in count():
        reply = curator.ask(f"ADD {prefix}{number} Poaceae Poa e{prefix}{number}")
        if reply != "OK":
            assert reply == "ERR down", f"a full server gave {reply!r}"
            return


def fill_memory(prefix):
    """Ends with one curator alone, since the others' connections took some of the memory."""
    with ThreadPoolExecutor(16) as pool:
        list(pool.map(add_until_full, [f"{prefix}{share}-" for share in range(16)]))
    add_until_full(prefix)


server = start_server(STET_MEMORY=MEMORY)
try:
    Client().expect("ADD A1 Aceraceae Acer rubrum")
    edit_in_parallel([f"ADD B{number} Betulaceae Betula nana" for number in range(10, 40)], 10)
    Client().expect("DISPUTE Betulaceae Betula")

    fill_memory("F")
    curator, station = Client(), Client("STATION", STATIONS[0])
    curator.expect("DISPUTE Aceraceae Acer")
    curator.expect("SETTLE Betulaceae Betula")
    station.expect("NEXT 0", "OK B10 Betulaceae Betula nana = Betulaceae Betula nana")
    station.expect("IMAGED B10")

    server.kill()
    server.wait()
    server = start_server(STET_MEMORY=MEMORY)
    Client().expect("FOLDER A1", "OK A1 held - Aceraceae Acer rubrum = Aceraceae Acer rubrum")
finally:
    server.kill()
