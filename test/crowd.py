#!/usr/bin/env python3
"""Fills the built server with spectators, and checks that the director can still get in."""
import os
import resource
import socket
import subprocess
import time

PORT = int(os.environ["PORT"])
TOKEN = "a-token-for-this-test-only"
FILE_LIMIT = 200


def connect():
    return socket.create_connection(("127.0.0.1", PORT), timeout=30).makefile("rw")


def ask(connection, request):
    print(request, file=connection, flush=True)
    return connection.readline().split()


server = subprocess.Popen(
    [os.environ["PROGRAM"], "--listen", f"127.0.0.1:{PORT}"],
    env={**os.environ, "DIRECTOR_TOKEN": TOKEN},
    stdout=subprocess.PIPE,
    preexec_fn=lambda: resource.setrlimit(resource.RLIMIT_NOFILE, (FILE_LIMIT, FILE_LIMIT)),
)
try:
    assert server.stdout.readline().startswith(b"listening")
    signed_in = connect()
    assert ask(signed_in, f"LOGIN {TOKEN}") == ["OK", "director"]

    spectators = []
    for _ in range(FILE_LIMIT):
        spectators.append(connect())
        reply = ask(spectators[-1], "WATCH")
        if reply != ["OK"]:
            break
    assert reply[:2] == ["ERR", "busy"], reply

    time.sleep(11)  # A connection has to have been quiet for a while before it gives way.
    assert ask(connect(), f"LOGIN {TOKEN}") == ["OK", "director"]
    assert ask(signed_in, "PING") == ["OK"]
finally:
    server.kill()
