#!/usr/bin/env python3
"""Floods a full room on the built server, whose real sockets hold far more than simulated ones."""
import os
import socket
import sys
import time

sys.dont_write_bytecode = True
from referee import running_server

BATCH = 1000
BATCH_COUNT = 100  # That's 22 MB in all.
SPEAKER = "thelongest12"
MESSAGE = "x" * 200
LINE = f"{SPEAKER} says: {MESSAGE}\n"


class Client:
    def __init__(self, lines):
        self.socket = socket.create_connection(("127.0.0.1", os.environ["PORT"]), timeout=30)
        self.lines = self.socket.makefile()
        self.ask(lines)

    def ask(self, lines):
        """The reply to one more line marks the end of the others'."""
        self.socket.sendall(f"{lines}\ncolor off\n".encode())
        reply = []
        while (line := self.lines.readline()) != "Color is off.\n":
            assert line, "the server hung up"
            reply.append(line)
        return "".join(reply)


with running_server():
    speaker = Client(f"{SPEAKER}\nnew 8")
    ann, bob, cy = [Client(f"{name}\njoin 1") for name in ("ann", "bob", "cy")]
    speaker.ask("start")
    for listener in ann, bob, cy:
        listener.ask("")

    # Cy keeps up, while ann and bob read nothing.
    began = time.monotonic()
    for _ in range(BATCH_COUNT):
        assert speaker.ask(f"say {MESSAGE}\n" * BATCH) == LINE * BATCH
        assert cy.ask("") == LINE * BATCH
    print(f"{BATCH * BATCH_COUNT} messages took {time.monotonic() - began:.1f} s")

    speaker.ask("1 a1")
    for listener, prompt in (ann, "Your move, ann."), (bob, "Waiting for ann."):
        talk, news = listener.ask("").split(f"{SPEAKER} puts patch 1 at A1")
        assert talk == LINE * talk.count("\n") and len(talk) >= 256 << 10
        assert prompt in news

    assert ann.ask("say Enough") == bob.ask("") == "ann says: Enough\n"
    assert ann.ask("1 a2").startswith("ann puts patch 1 at A2")
