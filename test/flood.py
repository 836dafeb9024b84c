#!/usr/bin/env python3
"""Floods a full room on the built server, whose real sockets hold far more than simulated ones."""
import time

from harness import Client, running_server

ROOM_COUNT = 800  # That's 5 MB of talk, which is more than a socket holds.
SPEAKERS = ["thelongest10", "thelongest11", "thelongest12"]
SAY = f"say {'x' * 200}\n"


def line_from(name):
    return f"{name} says: {'x' * 200}\n"


def connect(name):
    return Client(name, receive_buffer=128 << 10)


with running_server("--turn-seconds", "5"):
    ann, bob = connect("ann"), connect("bob")
    ann.ask("new 4")
    bob.ask("join 1")
    ann.ask("start")
    bob.ask("")

    # Bob floods the room on ann's turn, and she moves before she has read any of it.
    began = time.monotonic()
    replies = "".join(bob.ask(SAY * 1000) for _ in range(100))
    print(f"100,000 messages took {time.monotonic() - began:.1f} s")
    assert replies == line_from("bob") * 10 + "Too much talk. Wait a little.\n" * 99_990
    ann.send("1 a1")
    assert bob.read_line() == "ann puts patch 1 at A1, and sews nothing.\n"
    assert ann.ask("").startswith(line_from("bob") * 10 + "ann puts patch 1 at A1")

with running_server():
    ann = connect("ann")
    host, *guests = speakers = [connect(name) for name in SPEAKERS]

    # Each room has a limit of its own, so ann follows the others from one to the next, unread.
    # She goes first and comes last, which keeps her other news under 128 KB.
    for room in range(1, ROOM_COUNT + 1):
        if room > 1:
            host.ask("")
            ann.send("leave")
            assert host.read_line() == "ann leaves.\n"
        host.ask("leave\nnew 8")
        for guest in guests:
            guest.ask(f"leave\njoin {room}")
        host.ask("")
        ann.send(f"join {room}")
        assert host.read_line().startswith("ann sits down.")
        for name, speaker in zip(SPEAKERS, speakers):
            assert speaker.ask(SAY * 10).endswith(line_from(name) * 10)

    host.ask("start")
    for speaker, spot in zip(speakers, ("a1", "a3", "a5")):
        speaker.ask(f"1 {spot}")
    host.ask("")
    ann.send("1 a7")
    assert host.read_line().startswith("ann puts patch 1 at A7")

    # Her link did fill up, since she has missed some of the talk, but she has all of her news.
    news = ann.ask("")
    assert 256 << 10 <= news.count(" says: ") * len(line_from(SPEAKERS[0]))
    assert news.count(" says: ") < 30 * ROOM_COUNT
    assert news.count("ann sits down.") == ROOM_COUNT and "Your move, ann." in news
    host.ask("")
    assert ann.ask("say Enough") == host.ask("") == "ann says: Enough\n"
