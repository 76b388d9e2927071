#!/usr/bin/env python3
"""Plays README.md's first tournament on the built server, and expects each line that it shows."""
import collections
import pathlib

from room import TOKEN, Client, serving

readme = (pathlib.Path(__file__).parent.parent / "README.md").read_text()
example = readme.split("### A first tournament\n")[1].split("\n#")[0]
lines = [line.strip() for line in example.splitlines() if line.startswith("    ")]

with serving("data"):
    clients = collections.defaultdict(Client)
    tokens = {"<the director's token>": TOKEN}
    for line in lines:
        if "> " in line:
            name, request = line.split("> ", 1)
            if request.startswith("LOGIN "):
                request = f"LOGIN {tokens[request.removeprefix('LOGIN ')]}"
            clients[name].send(request)
            continue

        if line.startswith("UPDATE "):
            name = "screen"
        received = clients[name].read_line()
        if line.startswith("OK <"):
            assert received.startswith("OK "), received
            tokens[line.removeprefix("OK ")] = received.removeprefix("OK ")
        else:
            assert received == line, (received, line)

    # Nobody was sent anything that it doesn't show.
    assert set(clients) == {"director", "ada", "bola", "screen"}
    assert all(client.ask("PING") == "OK" for client in clients.values())
