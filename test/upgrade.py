#!/usr/bin/env python3
"""Opens a tournament that was saved before there were absences, and carries on with it."""
import os
import pathlib
import socket
import subprocess
import zipfile

PORT = int(os.environ["PORT"])
TOKEN = "a-token-for-this-test-only"

# What the build that saved it showed.
SHEET = """\
ROUND 2
PLAYER ada place=1 won=1 drawn=0 lost=0 spread=100
PLAYER efe place=2 won=1 drawn=0 lost=0 spread=50
PLAYER chidi place=3 won=1 drawn=0 lost=0 spread=40
PLAYER dayo place=4 won=0 drawn=0 lost=1 spread=-40
PLAYER bola place=5 won=0 drawn=0 lost=1 spread=-100
TABLE 1 1 ada bola disputed 450:350 bola=350:450
TABLE 1 2 chidi dayo ruled 420:380
BYE 1 efe
TABLE 2 1 dayo ada waiting -
TABLE 2 2 efe chidi waiting -
BYE 2 bola
""".splitlines()


def connect(request, reply):
    connection = socket.create_connection(("127.0.0.1", PORT), 30).makefile("rw")
    print(request, file=connection, flush=True)
    assert connection.readline().strip() == reply
    return connection


def read_listing(connection):
    _, count = connection.readline().split()
    return [connection.readline().rstrip("\n") for _ in range(int(count))]


def ask(connection, request):
    print(request, file=connection, flush=True)
    return read_listing(connection)


zipfile.ZipFile(pathlib.Path(__file__).parent / "saved/before-absences.zip").extractall("data")
server = subprocess.Popen(
    [os.environ["PROGRAM"], "--listen", f"127.0.0.1:{PORT}"],
    env={**os.environ, "DIRECTOR_TOKEN": TOKEN},
    stdout=subprocess.PIPE,
)
try:
    assert server.stdout.readline().startswith(b"listening")
    assert read_listing(connect("WATCH", "OK")) == SHEET
    director = connect(f"LOGIN {TOKEN}", "OK director")
    assert ask(director, "START 2 efe chidi") == ["TABLE 2 2 efe chidi playing -"]
    assert ask(director, "UNSTART 2 efe chidi") == SHEET[-3:]
finally:
    server.kill()
