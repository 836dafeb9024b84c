#!/usr/bin/env python3
"""Cuts players off from the built server, whose keys come from the real system."""
import re
import time

from harness import Client, running_server

MAX_UNATTENDED = 5000
MAX_RESULTS = 5000
NO_SUCH_KEY = "No seat has that key.\n"


def key_in(news):
    return re.search(r"^Your key is ([a-z0-9]{12})\. .* type back \1\.$", news, re.MULTILINE)[1]


def result_in(news):
    return "That game is over.\n" + re.search(r"^Sewn: .*\nGame over\. .*\n", news, re.MULTILINE)[0]


def start_duel():
    """Returns the first picture and both keys."""
    with running_server():
        ann, bob = Client("ann"), Client("bob")
        ann.ask("new 4")
        bob.ask("join 1")
        opening = ann.ask("start")
        return opening[opening.index("\n     A "):], {key_in(opening), key_in(bob.ask(""))}


def check_seed_gives_no_keys():
    (picture, keys), (same_picture, other_keys) = start_duel(), start_duel()
    assert picture == same_picture and len(keys | other_keys) == 4


def check_largest_game():
    """Ann is cut off after each of her moves, and reads again just what she read then."""
    moves = [f"{slot} {column}{row}" for column in "ABCDEFGH" for row in range(1, 9) for slot in (1, 2, 3)]
    with running_server():
        ann = Client("ann")
        key = key_in(ann.ask("new 8\nrobot\nrobot\nrobot\nstart"))
        news = ""
        while "Game over." not in news:
            news = next(reply for reply in map(ann.ask, moves) if reply.startswith("ann puts"))
            ann.cut_off()
            ann = Client("ann")
            expected = result_in(news) if "Game over." in news else f"Welcome back to room 1.\n{news}"
            assert ann.ask(f"back {key}") == expected


def check_oldest_game_closes():
    with running_server():
        began, keys = time.monotonic(), []
        for number in range(MAX_UNATTENDED + 1):
            player = Client(f"p{number}")
            keys.append(key_in(player.ask("new 8\nrobot\nstart\n1 a1")))
            player.cut_off()

        print(f"{len(keys)} games were started and left in {time.monotonic() - began:.1f} s")
        assert len(set(keys)) == len(keys)
        ann = Client("ann")
        assert ann.ask(f"back {keys[0]}") == NO_SUCH_KEY
        assert ann.ask(f"back {keys[1]}").startswith("Welcome back to room 2.\n")


def check_oldest_result_is_forgotten():
    moves = "".join(f"{slot} {column}{row}\n" for column in "ABCD" for row in range(1, 5) for slot in (1, 2, 3))
    with running_server():
        began, ann, results = time.monotonic(), Client("ann"), []

        def play_a_game():
            news = ann.ask("new 4\nrobot\nrobot\nrobot\nstart")
            while "Game over." not in news:
                news += ann.ask(moves)
            results.append((key_in(news), result_in(news)))

        for _ in range(MAX_RESULTS):
            play_a_game()
        print(f"{len(results)} games were played in {time.monotonic() - began:.1f} s")

        # A game that's given up isn't a finished one.
        ann.ask("new 4\nrobot\nstart\nleave")
        assert all(ann.ask(f"back {key}") == result for key, result in results)
        play_a_game()
        assert ann.ask(f"back {results[0][0]}") == NO_SUCH_KEY
        assert all(ann.ask(f"back {key}") == result for key, result in results[1:])


check_seed_gives_no_keys()
check_largest_game()
check_oldest_game_closes()
check_oldest_result_is_forgotten()
