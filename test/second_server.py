#!/usr/bin/env python3
"""Starts a second built server on data that's in use."""
import subprocess

from harness import PORT, Client, Server, server_command

with Server() as server:
    curator = Client()
    curator.expect("ADD F1 Poaceae Poa annua")
    second = subprocess.run(server_command(PORT + 1), env=server.environment, timeout=60)
    assert second.returncode == 3, f"the second server exited with {second.returncode}"
    curator.expect("ADD F2 Poaceae Poa annua")
