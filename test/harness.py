"""Starts the built server and talks to it, for the scripts in test/ and slow/.

The test runner sets PROGRAM and PORT, and starts each script in an empty directory.
"""
import os
import socket
import subprocess
from concurrent.futures import ThreadPoolExecutor

PORT = int(os.environ["PORT"])
STATIONS = [f"s{number}" for number in range(200)]
MAX_NAMES, MAX_FOLDERS = 10_000, 25_000


def token(name):
    return f"the-secret-token-of-{name}"


def start_server(**settings):
    tokens = {
        "CURATORS": f"ann:{token('ann')}",
        "STATIONS": ",".join(f"{name}:{token(name)}" for name in STATIONS),
    }
    command = [os.environ["PROGRAM"], "--listen", f"127.0.0.1:{PORT}"]
    server = subprocess.Popen(command, env=os.environ | tokens | settings, stdout=subprocess.PIPE)
    assert server.stdout.readline().startswith(b"listening"), "the server didn't start"
    return server


class Client:
    def __init__(self, role="CURATOR", name="ann"):
        connection = socket.create_connection(("127.0.0.1", PORT), timeout=60)
        self.stream = connection.makefile("rw", encoding="utf-8")
        self.expect(f"{role} {token(name)}", f"OK {name}")

    def ask(self, request):
        self.stream.write(request + "\n")
        self.stream.flush()
        return self.read_line()

    def read_line(self):
        return self.stream.readline().rstrip("\n")

    def expect(self, request, wanted="OK"):
        reply = self.ask(request)
        assert reply == wanted, f"{request} gave {reply!r}, and not {wanted!r}"


def edit_in_parallel(requests, connections=100):
    """Edits that arrive together share a sync, which makes this quick on a slow disk."""
    def send_share(first):
        curator = Client()
        for request in requests[first::connections]:
            curator.expect(request)

    with ThreadPoolExecutor(connections) as pool:
        list(pool.map(send_share, range(connections)))


def long_name(number):
    """Each word has the most bytes allowed, and Hangul takes three times as many in a name's key."""
    return " ".join([f"{number:04x}" + "각" * 20] * 3)
