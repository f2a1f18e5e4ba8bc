#!/usr/bin/env python3
"""Fills the built server's memory from one connection, and then makes edits that add no data."""
from itertools import count

from harness import STATIONS, Client, Server, report_folders

with Server(STET_MEMORY="30M"):
    curator, station = Client(), STATIONS[0]
    curator.expect("ADD A1 Aceraceae Acer rubrum")
    curator.expect("MOVE Aceraceae Acer = Sapindaceae")
    curator.expect("SYNONYM Rosaceae Rosa alba = Rosaceae Rosa canina")
    assert report_folders([station], "DAMAGED") == [["A1"]]

    replies = (curator.ask(f"ADD F{number} Poaceae Poa e{number}") for number in count())
    refusal = next(reply for reply in replies if reply != "OK")
    assert refusal == "ERR down", f"a full server gave {refusal!r}"

    curator = Client()
    curator.expect("REPAIRED A1")
    curator.expect("UNMOVE Aceraceae Acer")
    curator.expect("ACCEPT Rosaceae Rosa alba")
    curator.expect("NAME Aceraceae Acer RUBRUM")
    curator.expect("FOLDER A1", f"OK A1 waiting {station} Aceraceae Acer RUBRUM = Aceraceae Acer RUBRUM")
