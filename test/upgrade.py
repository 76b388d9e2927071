#!/usr/bin/env python3
"""Opens tournaments that older builds saved, and carries on with them."""
import contextlib
import os
import pathlib
import socket
import subprocess
import zipfile

PORT = int(os.environ["PORT"])
TOKEN = "a-token-for-this-test-only"

# What the build that saved it showed.
BEFORE_ABSENCES = """\
ROUND 2
PLAYER ada place=1 won=1 drawn=0 lost=0 spread=100
PLAYER efe place=2 won=1 drawn=0 lost=0 spread=50
PLAYER chidi place=3 won=1 drawn=0 lost=0 spread=40
PLAYER dayo place=4 won=0 drawn=0 lost=1 spread=-40
PLAYER bola place=5 won=0 drawn=0 lost=1 spread=-100
TABLE 1 1 ada bola disputed 450:350 bola=350:450
TABLE 1 2 chidi dayo ruled 420:380
BYE 1 efe
TABLE 2 1 dayo ada waiting -
TABLE 2 2 efe chidi waiting -
BYE 2 bola
""".splitlines()

# The build that saved it counted round 2's bye and absence, since both tables had once begun.
BEFORE_FINISHED_ROUNDS = """\
ROUND 2
PLAYER bola place=1 won=1 drawn=0 lost=0 spread=100
PLAYER efe place=2 won=1 drawn=0 lost=0 spread=50
PLAYER chidi place=3 won=1 drawn=0 lost=0 spread=40
PLAYER dayo place=4 won=0 drawn=0 lost=1 spread=-40
PLAYER femi place=5 won=0 drawn=0 lost=1 spread=-50
PLAYER ada place=6 won=0 drawn=0 lost=1 spread=-100
TABLE 1 1 ada bola ruled 350:450
TABLE 1 2 chidi dayo disputed 420:380 dayo=0:500
BYE 1 efe
ABSENT 1 femi
TABLE 2 1 dayo ada waiting -
TABLE 2 2 efe chidi playing -
BYE 2 bola
ABSENT 2 femi
""".splitlines()


def connect(request, reply):
    connection = socket.create_connection(("127.0.0.1", PORT), 30).makefile("rw")
    print(request, file=connection, flush=True)
    assert connection.readline().strip() == reply
    return connection


def read_listing(connection):
    _, count = connection.readline().split()
    return [connection.readline().rstrip("\n") for _ in range(int(count))]


def ask(connection, request):
    print(request, file=connection, flush=True)
    return read_listing(connection)


def before_absences(director):
    assert ask(director, "START 2 efe chidi") == ["TABLE 2 2 efe chidi playing -"]
    assert ask(director, "UNSTART 2 efe chidi") == BEFORE_ABSENCES[-3:]


def before_finished_rounds(director):
    ask(director, "START 2 dayo ada")
    assert ask(director, "UNSTART 2 dayo ada") == [
        "TABLE 2 1 bola dayo waiting -",
        "TABLE 2 2 efe chidi playing -",
        "BYE 2 ada",
        "ABSENT 2 femi",
    ]
    assert "ABSENT 2 femi" not in ask(director, "BACK 2 femi")

    print("TOKEN dayo", file=director, flush=True)
    assert director.readline().startswith("OK ")
    assert ask(director, "TABLES 1")[1] == "TABLE 1 2 chidi dayo agreed 420:380"


@contextlib.contextmanager
def serving(folder):
    server = subprocess.Popen(
        [os.environ["PROGRAM"], "--listen", f"127.0.0.1:{PORT}", "--data", folder],
        env={**os.environ, "DIRECTOR_TOKEN": TOKEN},
        stdout=subprocess.PIPE,
    )
    try:
        assert server.stdout.readline().startswith(b"listening")
        yield
    finally:
        server.kill()
        server.wait()


for folder, sheet, carry_on in [
    ("before-absences", BEFORE_ABSENCES, before_absences),
    ("before-finished-rounds", BEFORE_FINISHED_ROUNDS, before_finished_rounds),
]:
    zipfile.ZipFile(pathlib.Path(__file__).parent / f"saved/{folder}.zip").extractall(folder)
    with serving(folder):
        assert read_listing(connect("WATCH", "OK")) == sheet
        carry_on(connect(f"LOGIN {TOKEN}", "OK director"))
        later = read_listing(connect("WATCH", "OK"))
    with serving(folder):
        assert read_listing(connect("WATCH", "OK")) == later
