#!/usr/bin/env python3
"""Edits a genus that takes longer than the 10 s for which a connection may usually compute.

It takes a few minutes and about 7 GB of memory. Run it in an empty directory, with PROGRAM and PORT set.
"""
import pathlib
import sys

sys.path.append(str(pathlib.Path(__file__).resolve().parent.parent / "test"))
from harness import Client, Server, edit_in_parallel, expect_counts

FOLDERS = 400_000
WORD = "각" * 19

with Server():
    curator, genus = Client(), f"old{WORD} genus{WORD}"
    curator.expect(f"NAME {genus} first")
    curator.expect(f"MOVE {genus} = new{WORD}")
    curator.expect(f"DISPUTE {genus}")
    edit_in_parallel([f"ADD {n:064} {genus} {n // 4}{WORD}" for n in range(FOLDERS)])
    curator.expect(f"SETTLE {genus}")
    curator.expect(f"UNMOVE {genus}")
    expect_counts(waiting=FOLDERS)
