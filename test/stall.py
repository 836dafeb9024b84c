#!/usr/bin/env python3
"""Stalls many full games on the built server at once, and checks the limit on the real clock."""
import time
from concurrent.futures import ThreadPoolExecutor

from harness import Client, running_server

GAME_COUNT = 200
LIMIT = 2


def open_room(number):
    host, guest = Client(f"ann{number}"), Client(f"bob{number}")
    assert "\nrobot 2 sits down" in host.ask("new 8\nrobot\nrobot")
    assert guest.ask(f"join {number}").startswith(f"bob{number} sits down")
    return host, guest


def stall(room):
    """Returns how long the guest was kept waiting."""
    host, guest = room
    began = time.monotonic()
    host.send("start")
    host.read_until(f"Each turn has a limit of {LIMIT} seconds.")
    host.read_until("You ran out of time")
    assert time.monotonic() - began >= LIMIT
    guest.read_until("Your move")
    return time.monotonic() - began


with running_server("--turn-seconds", str(LIMIT)), ThreadPoolExecutor(GAME_COUNT) as pool:
    rooms = [open_room(number + 1) for number in range(GAME_COUNT)]
    waits = list(pool.map(stall, rooms, timeout=30))
    print(f"guests waited {min(waits):.2f} to {max(waits):.2f} s")
