"""Starts the built server and talks to it, for the scripts in test/ and slow/.

The test runner sets PROGRAM and PORT, and starts each script in an empty directory.
"""
import os
import socket
import subprocess
from concurrent.futures import ThreadPoolExecutor

PORT = int(os.environ["PORT"])
STATIONS = [f"s{number}" for number in range(200)]
MAX_NAMES, MAX_FOLDERS = 10_000, 25_000


def token(name):
    return f"the-secret-token-of-{name}"


def server_command(port):
    return [os.environ["PROGRAM"], "--listen", f"127.0.0.1:{port}"]


class Server:
    """Runs the server, with these environment variables, until the end of a `with` block."""

    def __init__(self, **settings):
        tokens = {
            "CURATORS": f"ann:{token('ann')}",
            "STATIONS": ",".join(f"{name}:{token(name)}" for name in STATIONS),
        }
        self.environment = os.environ | tokens | settings

    def __enter__(self):
        self.start()
        return self

    def __exit__(self, *_):
        self.kill()

    def start(self):
        command = server_command(PORT)
        self.process = subprocess.Popen(command, env=self.environment, stdout=subprocess.PIPE)
        assert self.process.stdout.readline().startswith(b"listening"), "the server didn't start"

    def kill(self):
        self.process.kill()
        self.process.wait()

    def kill_and_restart(self):
        self.kill()
        self.start()

    def stop_cleanly(self):
        self.process.terminate()
        assert self.process.wait(30) == 0, "the server didn't stop cleanly"


class Client:
    def __init__(self, role="CURATOR", name="ann"):
        connection = socket.create_connection(("127.0.0.1", PORT), timeout=60)
        self.stream = connection.makefile("rw", encoding="utf-8")
        self.expect(f"{role} {token(name)}", f"OK {name}")

    def ask(self, request):
        self.stream.write(request + "\n")
        self.stream.flush()
        return self.read_line()

    def read_line(self):
        return self.stream.readline().rstrip("\n")

    def expect(self, request, wanted="OK"):
        reply = self.ask(request)
        assert reply == wanted, f"{request} gave {reply!r}, and not {wanted!r}"


def edit_in_parallel(requests, connections=100):
    """Edits that arrive together share a sync, which makes this quick on a slow disk."""
    def send_share(first):
        curator = Client()
        for request in requests[first::connections]:
            curator.expect(request)

    with ThreadPoolExecutor(connections) as pool:
        list(pool.map(send_share, range(connections)))


def report_folders(stations, report, seconds=0, limit=None):
    """Has the stations all take and report folders, each until it's told NONE or has had `limit`.

    Returns each station's ids, in the order that it got them.
    """
    def report_share(name):
        station, ids = Client("STATION", name), []
        while len(ids) != limit and (reply := station.ask(f"NEXT {seconds}")) != "NONE":
            assert reply.startswith("OK "), f"{name} got {reply!r}"
            ids.append(reply.split()[1])
            station.expect(f"{report} {ids[-1]}")
        return ids

    with ThreadPoolExecutor(len(stations)) as pool:
        return list(pool.map(report_share, stations))


def expect_counts(waiting=0, held=0, imaged=0):
    Client().expect("COUNT", f"OK waiting={waiting} held={held} out=0 imaged={imaged} damaged=0")


def long_word(number):
    """It has the most bytes allowed, and Hangul takes three times as many in a name's key."""
    return f"{number:04x}" + "각" * 20


def long_name(number):
    return " ".join([long_word(number)] * 3)
