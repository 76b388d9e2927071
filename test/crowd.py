#!/usr/bin/env python3
"""Fills the built server in several ways, and checks that those who need to can still get in."""
import time

from room import Client, connect_director, serving

FILE_LIMIT = 200


def fill(devices, request):
    """Connects from each device in turn until one is turned away, and returns the connections."""
    crowd = []
    for device in devices:
        crowd.append(Client(device))
        reply = crowd[-1].ask(request)
        if not reply.startswith("OK"):
            break
    assert reply.startswith("ERR busy "), reply
    return crowd


# A quiet spectator gives way.
with serving("spectators", FILE_LIMIT):
    director = connect_director()
    spectators = fill(range(2, 2 + FILE_LIMIT), "WATCH")
    time.sleep(11)  # A connection has to have been quiet for a while before it gives way.
    connect_director()
    assert director.ask("PING") == "OK"

# One device can't keep the others out, whether its connections are signed in or just not quiet.
for number, request in enumerate(["LOGIN {token}", "PING", "WATCH"]):
    with serving(f"hog-{number}", FILE_LIMIT):
        director = connect_director()
        token = director.ask_for_token("ADD hog")
        hog = fill([2] * FILE_LIMIT, request.format(token=token))
        others = [connect_director(device) for device in range(3, 23)]

# The largest field and its screens fit behind one router, with a modest limit on files.
with serving("router", file_limit=1024):
    director = connect_director()
    room = []
    for number in range(256):
        token = director.ask_for_token(f"ADD p{number}")
        room.append(Client())
        room[-1].sign_in(f"p{number}", token)
    for _ in range(50):
        room.append(Client())
        assert room[-1].ask("WATCH") == "OK"
