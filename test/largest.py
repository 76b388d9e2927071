#!/usr/bin/env python3
"""Plays the largest tournaments on the built server, with screens following, and kills it."""
import random
import time

from room import Client, connect_director, serving

PLAYERS, ROUNDS, SCREENS = 256, 100, 50
NAMES = [f"player-{number:025}" for number in range(PLAYERS)]
NAMES_PER_LINE = 15
KEY_WORDS = {"ROUND": 1, "PLAYER": 2, "BYE": 2, "TABLE": 3, "ABSENT": 3}


class Screen:
    """Follows the sheet, and has the words of each line by its key."""

    def __init__(self):
        self.client, self.sheet = Client(), {}
        self.show(self.client.watch())

    def update(self):
        heading, lines = self.client.read_listing()
        if heading == "SHEET":
            self.sheet.clear()
        self.show(lines)

    def show(self, lines):
        for words in map(str.split, lines):
            self.sheet[tuple(words[: KEY_WORDS[words[0]]])] = words


def score(director, number, tables):
    director.send(*(
        f"SCORE {number} {first} {random.randint(300, 500)} {second} {random.randint(300, 500)}"
        for _, _, _, first, second, *_ in tables
    ))
    for _ in tables:
        director.read_listing()


def timed(director, request):
    """Returns the words of each line that's listed, and how many seconds the request took."""
    began = time.monotonic()
    lines = director.ask_for_listing(request)
    return [line.split() for line in lines], time.monotonic() - began


def dispute(tokens, table):
    """Both players agree a score, and then the first of NAMES enters another."""
    _, number, _, first, second, *_ = table
    phone = Client()
    for name, points in [(first, 400), (second, 400), (NAMES[0], 9999)]:
        phone.sign_in(name, tokens[name])
        phone.ask_for_listing(f"SCORE {number} {first} {points} {second} 390")


def play(director):
    """Leaves a dispute in each round but the last, which is waiting. Returns all the tables."""
    tokens = {name: director.ask_for_token(f"ADD {name}") for name in NAMES}
    assert director.ask("ADD extra").startswith("ERR limit ")

    rounds, slowest = [], 0
    for number in range(1, ROUNDS + 1):
        tables, seconds = timed(director, f"PAIR {number}")
        assert sorted(name for table in tables for name in table[3:5]) == NAMES
        rounds.append(tables)
        slowest = max(slowest, seconds)
        if number < ROUNDS:
            score(director, number, [table for table in tables if NAMES[0] not in table])
            dispute(tokens, next(table for table in tables if NAMES[0] in table))

    pairs = [frozenset(table[3:5]) for tables in rounds for table in tables]
    assert len(set(pairs)) == len(pairs), "there was a rematch"
    print(f"slowest pairing: {slowest:.2f} s")
    return rounds


def replace_token(director):
    before = Screen().sheet
    assert sum("disputed" in line for line in before.values()) == ROUNDS - 1
    began = time.monotonic()
    director.ask_for_token(f"TOKEN {NAMES[0]}")
    print(f"TOKEN: {time.monotonic() - began:.2f} s")
    assert Screen().sheet == {
        key: line[:5] + ["agreed", "400:390"] if "disputed" in line else line
        for key, line in before.items()
    }


def correct(director, tables):
    moved = []
    for _, number, _, first, second, *_ in tables:
        lines, seconds = timed(director, f"SCORE {number} {first} -9999 {second} 9999")
        moved.append((len(lines) - 1, round(seconds, 2)))
    assert any(count for count, _ in moved)
    print(f"tables changed and seconds, for each correction: {moved}")


def take_back(director, table):
    """Returns the last round's lines."""
    lines, seconds = timed(director, f"UNSTART {ROUNDS} {table[3]} {table[4]}")
    assert not any("playing" in line for line in lines)
    print(f"UNSTART: {seconds:.2f} s")
    return lines


def move(director, verb, names):
    """Sends as many names on each line as fit, and returns the last round's lines."""
    slowest = 0
    for at in range(0, len(names), NAMES_PER_LINE):
        named = names[at : at + NAMES_PER_LINE]
        lines, seconds = timed(director, f"{verb} {ROUNDS} {' '.join(named)}")
        slowest = max(slowest, seconds)
    print(f"slowest {verb}: {slowest:.2f} s")
    return lines[len(named) :]


def most_games(director):
    rounds = play(director)
    screens = [Screen() for _ in range(SCREENS)]
    replace_token(director)
    held = rounds[-1][0]
    director.ask_for_listing(f"START {ROUNDS} {held[3]} {held[4]}")
    correct(director, rounds[0][:8])
    assert len(take_back(director, held)) == PLAYERS // 2

    leavers = random.sample(NAMES, NAMES_PER_LINE)
    lines = move(director, "AWAY", leavers)
    assert [line[2] for line in lines if line[0] == "ABSENT"] == sorted(leavers)
    tables = move(director, "BACK", leavers)
    assert [int(table[2]) for table in tables] == list(range(1, PLAYERS // 2 + 1))

    score(director, ROUNDS, tables)
    assert director.ask(f"PAIR {ROUNDS + 1}").startswith("ERR limit ")
    return screens, ROUNDS * PLAYERS // 2


def most_absences(director):
    """Two players reach the last round before the rest arrive, which makes the longest sheet."""
    for name in NAMES[:2]:
        director.ask_for_token(f"ADD {name}")
    for number in range(1, ROUNDS + 1):
        tables, _ = timed(director, f"PAIR {number}")
        if number < ROUNDS:
            score(director, number, tables)
    for name in NAMES[2:]:
        director.ask_for_token(f"ADD {name}")
    assert director.ask("ADD extra").startswith("ERR limit ")

    assert len(move(director, "BACK", NAMES)) == PLAYERS // 2
    assert len(move(director, "AWAY", NAMES[3:])) == PLAYERS - 1
    screens = [Screen() for _ in range(5)]  # Reading each sheet is slow in Python.
    lines = move(director, "AWAY", NAMES[:1])

    # The last round's absences count only once its one table has a result.
    standings, _ = timed(director, "STANDINGS")
    director.ask_for_listing(f"START {ROUNDS} {NAMES[1]} {NAMES[2]}")
    assert timed(director, "STANDINGS")[0] == standings
    assert take_back(director, lines[0]) == lines
    assert timed(director, "STANDINGS")[0] == standings
    assert standings[-1][5] == f"lost={ROUNDS - 1}"
    score(director, ROUNDS, lines[:1])
    assert timed(director, "STANDINGS")[0][-1][5] == f"lost={ROUNDS}"
    return screens, ROUNDS * (PLAYERS - 1)


random.seed(1)
for tournament in [most_games, most_absences]:
    with serving(tournament.__name__):
        director = connect_director()
        screens, round_lines = tournament(director)

        sheet = Screen().sheet
        assert len(sheet) == 1 + PLAYERS + round_lines
        for screen in screens:
            while screen.sheet != sheet:
                screen.update()

    # That server was killed.
    with serving(tournament.__name__) as server:
        assert Screen().sheet == sheet
        server.terminate()
        assert server.wait(10) == 0
