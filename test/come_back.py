#!/usr/bin/env python3
"""Cuts players off from the built server, whose keys come from the real system."""
import os
import re
import socket
import sys
import time

sys.dont_write_bytecode = True
from referee import running_server

MAX_UNATTENDED = 5000
NO_SUCH_KEY = "No seat has that key.\n"


class Client:
    def __init__(self, name):
        self.socket = socket.create_connection(("127.0.0.1", os.environ["PORT"]), timeout=30)
        self.lines = self.socket.makefile()
        assert f"Hello, {name}." in self.ask(name)

    def ask(self, lines):
        """The reply to one more line marks the end of the others'."""
        self.socket.sendall(f"{lines}\ncolor off\n".encode())
        reply = ""
        while (line := self.lines.readline()) != "Color is off.\n":
            assert line, "the server hung up"
            reply += line
        return reply

    def cut_off(self):
        """Returns once the server has closed its end too."""
        self.socket.shutdown(socket.SHUT_WR)
        self.lines.read()
        self.lines.close()
        self.socket.close()


def key_in(news):
    return re.search(r"^Your key is ([a-z0-9]{12})\. .* type back \1\.$", news, re.MULTILINE)[1]


def start_duel():
    """Returns the first picture and both keys."""
    with running_server():
        ann, bob = Client("ann"), Client("bob")
        ann.ask("new 4")
        bob.ask("join 1")
        opening = ann.ask("start")
        return opening[opening.index("\n     A "):], {key_in(opening), key_in(bob.ask(""))}


def check_seed_gives_no_keys():
    (picture, keys), (same_picture, other_keys) = start_duel(), start_duel()
    assert picture == same_picture and len(keys | other_keys) == 4


def check_largest_game():
    """Ann is cut off after each of her moves, and reads again just what she read then."""
    moves = [f"{slot} {column}{row}" for column in "ABCDEFGH" for row in range(1, 9) for slot in (1, 2, 3)]
    with running_server():
        ann = Client("ann")
        key = key_in(ann.ask("new 8\nrobot\nrobot\nrobot\nstart"))
        news = ""
        while "Game over." not in news:
            news = next(reply for reply in map(ann.ask, moves) if reply.startswith("ann puts"))
            ann.cut_off()
            ann = Client("ann")
            expected = NO_SUCH_KEY if "Game over." in news else f"Welcome back to room 1.\n{news}"
            assert ann.ask(f"back {key}") == expected


def check_oldest_game_closes():
    with running_server():
        began, keys = time.monotonic(), []
        for number in range(MAX_UNATTENDED + 1):
            player = Client(f"p{number}")
            keys.append(key_in(player.ask("new 8\nrobot\nstart\n1 a1")))
            player.cut_off()

        print(f"{len(keys)} games were started and left in {time.monotonic() - began:.1f} s")
        assert len(set(keys)) == len(keys)
        ann = Client("ann")
        assert ann.ask(f"back {keys[0]}") == NO_SUCH_KEY
        assert ann.ask(f"back {keys[1]}").startswith("Welcome back to room 2.\n")


check_seed_gives_no_keys()
check_largest_game()
check_oldest_game_closes()
