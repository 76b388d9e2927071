#!/usr/bin/env python3
"""Plays the largest tournament on the built server, with screens following, and then kills it."""
import os
import random
import socket
import subprocess
import time

PLAYERS, ROUNDS, SCREENS = 256, 100, 50
PORT = int(os.environ["PORT"])
TOKEN = "a-token-for-this-test-only"
KEY_WORDS = {"ROUND": 1, "PLAYER": 2, "BYE": 2, "TABLE": 3}


def start_server():
    command = [os.environ["PROGRAM"], "--listen", f"127.0.0.1:{PORT}"]
    environment = {**os.environ, "DIRECTOR_TOKEN": TOKEN}
    server = subprocess.Popen(command, env=environment, stdout=subprocess.PIPE)
    assert server.stdout.readline().startswith(b"listening")
    return server


class Client:
    def __init__(self):
        self.socket = socket.create_connection(("127.0.0.1", PORT), timeout=60)
        self.input = self.socket.makefile()

    def send(self, *requests):
        self.socket.sendall("".join(f"{request}\n" for request in requests).encode())

    def read(self):
        return self.input.readline().split()

    def ask(self, request):
        self.send(request)
        return self.read()

    def read_listing(self):
        heading, count = self.read()
        assert heading in ("OK", "SHEET", "UPDATE"), heading
        return [self.read() for _ in range(int(count))]


class Screen(Client):
    def __init__(self):
        super().__init__()
        self.sheet = {}
        assert self.ask("WATCH") == ["OK"]
        self.update()

    def update(self):
        for line in self.read_listing():
            self.sheet[tuple(line[: KEY_WORDS[line[0]]])] = line


def score(director, number, tables):
    director.send(*(
        f"SCORE {number} {first} {random.randint(300, 500)} {second} {random.randint(300, 500)}"
        for _, _, _, first, second, *_ in tables
    ))
    for _ in tables:
        director.read_listing()


def timed(director, request):
    began = time.monotonic()
    director.send(request)
    return director.read_listing(), time.monotonic() - began


def play(director):
    """Leaves the last round waiting, and returns every round's tables."""
    names = [f"player-{number:025}" for number in range(PLAYERS)]
    for name in names:
        assert director.ask(f"ADD {name}")[0] == "OK"
    assert director.ask("ADD extra")[:2] == ["ERR", "limit"]

    rounds, slowest = [], 0
    for number in range(1, ROUNDS + 1):
        tables, seconds = timed(director, f"PAIR {number}")
        assert sorted(name for table in tables for name in table[3:5]) == names
        rounds.append(tables)
        slowest = max(slowest, seconds)
        if number < ROUNDS:
            score(director, number, tables)

    pairs = [frozenset(table[3:5]) for tables in rounds for table in tables]
    assert len(set(pairs)) == len(pairs), "there was a rematch"
    print(f"slowest pairing: {slowest:.2f} s")
    return rounds


def correct(director, tables):
    moved = []
    for _, number, _, first, second, *_ in tables:
        lines, seconds = timed(director, f"SCORE {number} {first} -9999 {second} 9999")
        moved.append((len(lines) - 1, round(seconds, 2)))
    assert any(count for count, _ in moved)
    print(f"tables changed and seconds, for each correction: {moved}")


random.seed(1)
server = start_server()
try:
    director = Client()
    assert director.ask(f"LOGIN {TOKEN}") == ["OK", "director"]
    rounds = play(director)

    screens = [Screen() for _ in range(SCREENS)]
    correct(director, rounds[0][:8])
    director.send("TABLES")
    score(director, ROUNDS, director.read_listing())
    assert director.ask(f"PAIR {ROUNDS + 1}")[:2] == ["ERR", "limit"]

    sheet = Screen().sheet
    assert len(sheet) == 1 + PLAYERS + ROUNDS * PLAYERS // 2
    for screen in screens:
        while screen.sheet != sheet:
            screen.update()

    server.kill()
    server.wait()
    server = start_server()
    assert Screen().sheet == sheet
    server.terminate()
    assert server.wait(10) == 0
finally:
    server.kill()
