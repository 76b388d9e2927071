#!/usr/bin/env python3
"""Fills the built server in several ways, and checks that those who need to can still get in."""
import contextlib
import os
import resource
import socket
import subprocess
import tempfile
import time

PORT = int(os.environ["PORT"])
TOKEN = "a-token-for-this-test-only"
FILE_LIMIT = 200


def connect(device=1):
    address = (f"127.0.0.{device}", 0)
    return socket.create_connection(("127.0.0.1", PORT), 30, address).makefile("rw")


def ask(connection, request):
    print(request, file=connection, flush=True)
    return connection.readline().split()


def sign_in_director(device=1):
    director = connect(device)
    reply = ask(director, f"LOGIN {TOKEN}")
    assert reply == ["OK", "director"], reply
    return director


@contextlib.contextmanager
def new_server(file_limit=FILE_LIMIT):
    folder = tempfile.mkdtemp(dir=".")
    server = subprocess.Popen(
        [os.environ["PROGRAM"], "--listen", f"127.0.0.1:{PORT}", "--data", folder],
        env={**os.environ, "DIRECTOR_TOKEN": TOKEN},
        stdout=subprocess.PIPE,
        preexec_fn=lambda: resource.setrlimit(resource.RLIMIT_NOFILE, (file_limit, file_limit)),
    )
    try:
        assert server.stdout.readline().startswith(b"listening")
        yield sign_in_director()
    finally:
        server.kill()
        server.wait()


def fill(devices, request):
    """Connects from each device in turn until one is turned away, and returns the connections."""
    crowd = []
    for device in devices:
        crowd.append(connect(device))
        reply = ask(crowd[-1], request)
        if reply[0] != "OK":
            break
    assert reply[:2] == ["ERR", "busy"], reply
    return crowd


# A quiet spectator gives way.
with new_server() as director:
    spectators = fill(range(2, 2 + FILE_LIMIT), "WATCH")
    time.sleep(11)  # A connection has to have been quiet for a while before it gives way.
    sign_in_director()
    assert ask(director, "PING") == ["OK"]

# One device can't keep the others out, whether its connections are signed in or just not quiet.
for request in ["LOGIN {token}", "PING", "WATCH"]:
    with new_server() as director:
        _, token = ask(director, "ADD hog")
        hog = fill([2] * FILE_LIMIT, request.format(token=token))
        others = [sign_in_director(device) for device in range(3, 23)]

# The largest field and its screens fit behind one router, with a modest limit on files.
with new_server(file_limit=1024) as director:
    room = []
    for number in range(256):
        _, token = ask(director, f"ADD p{number}")
        room.append(connect())
        assert ask(room[-1], f"LOGIN {token}") == ["OK", "player", f"p{number}"]
    for _ in range(50):
        room.append(connect())
        assert ask(room[-1], "WATCH") == ["OK"]
