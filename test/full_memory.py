#!/usr/bin/env python3
"""Fills the built server's memory with folders and names, and then opens and closes disputes.

Run it by `stet test --thorough --scripts`. Without --thorough it gets a development build, whose
larger code counts against the limit, and takes the memory that's kept free for disputes.
"""
from concurrent.futures import ThreadPoolExecutor
from itertools import count

from harness import STATIONS, Client, Server, edit_in_parallel, long_word

MEMORY = "30M"
FOLDERS = 100  # the most that a dispute may affect, and still have to work on a full server


def add_until_full(prefix):
    for request in [
        "ADD {0} Poaceae Poa {0}",
        "NAME Poaceae Bromus {0}",
        "SYNONYM P p {0} = Q q {0}",
        "SYNONYM Poaceae Poa {0} = Poaceae Festuca {1}",  # These names are known already.
    ]:
        curator = Client()
        for number in count():
            reply = curator.ask(request.format(f"{prefix}{number}", number % 100))
            if reply != "OK":
                assert reply == "ERR down", f"a full server gave {reply!r}"
                break


def fill_memory(prefix):
    """Ends with one curator alone, since the others' connections took some of the memory."""
    with ThreadPoolExecutor(16) as pool:
        list(pool.map(add_until_full, [f"{prefix}{share}-" for share in range(16)]))
    add_until_full(prefix)


def add_folders(prefix, labels):
    edit_in_parallel([f"ADD {prefix}{number:062} {label}" for number, label in enumerate(labels)], 10)


def add_groups(prefix, word):
    """Adds FOLDERS folders under a name, in a genus, and under a name's synonyms. Returns all three."""
    name, genus, accepted = f"T{word} a{word} {word}", f"T{word} b{word}", f"T{word} c{word} {word}"
    synonyms = [f"T{word} d{word} {number}{word}" for number in range(FOLDERS)]
    add_folders(f"{prefix}a", [name] * FOLDERS)
    add_folders(f"{prefix}b", [f"{genus} {number}{word}" for number in range(FOLDERS)])
    add_folders(f"{prefix}c", synonyms)
    edit_in_parallel([f"SYNONYM {synonym} = {accepted}" for synonym in synonyms], 10)
    return [name, genus, accepted]


def count_held():
    return int(Client().ask("COUNT").split()[2].removeprefix("held="))


def check_each(command, subjects, newly_held):
    for subject in subjects:
        before = count_held()
        Client().expect(f"{command} {subject}")
        assert count_held() == before + newly_held, f"{command} {subject} missed some folders"


with Server(STET_MEMORY=MEMORY) as server:
    Client().expect("ADD A1 Aceraceae Acer rubrum")
    edit_in_parallel([f"ADD B{number} Betulaceae Betula nana" for number in range(10, 40)], 10)
    Client().expect("DISPUTE Betulaceae Betula")
    edit_in_parallel([f"NAME Poaceae Festuca {number}" for number in range(100)], 10)
    longest = long_word(0)[2:]  # `add_groups` puts up to two bytes in front of it.
    subjects = add_groups("S", "short") + add_groups("L", longest)

    fill_memory("F")
    curator, station = Client(), Client("STATION", STATIONS[0])
    curator.expect("DISPUTE Aceraceae Acer")
    curator.expect("SETTLE Betulaceae Betula")
    station.expect("NEXT 0", "OK B10 Betulaceae Betula nana = Betulaceae Betula nana")
    station.expect("IMAGED B10")
    check_each("DISPUTE", subjects, FOLDERS)
    fill_memory("G")
    check_each("SETTLE", subjects, -FOLDERS)

    server.kill_and_restart()
    Client().expect("FOLDER A1", "OK A1 held - Aceraceae Acer rubrum = Aceraceae Acer rubrum")
    fill_memory("H")
    check_each("DISPUTE", subjects, FOLDERS)
    check_each("SETTLE", subjects, -FOLDERS)
