#!/usr/bin/env python3
"""Stalls many full games on the built server at once, and checks the limit on the real clock."""
import asyncio
import os
import sys
import time

sys.dont_write_bytecode = True
from referee import running_server

GAME_COUNT = 200
LIMIT = 2


async def ask(player, lines, wanted):
    reader, writer = player
    writer.write(lines.encode())
    while not (line := (await reader.readline()).decode()).startswith(wanted):
        assert line, "the server hung up"
    return line


async def open_room(number):
    host, guest = [await asyncio.open_connection("127.0.0.1", os.environ["PORT"]) for _ in range(2)]
    await ask(host, f"ann{number}\nnew 8\nrobot\nrobot\n", "robot 2 sits down")
    await ask(guest, f"bob{number}\njoin {number}\n", f"bob{number} sits down")
    return host, guest


async def stall(host, guest):
    """Returns how long the guest was kept waiting."""
    began = time.monotonic()
    await ask(host, "start\n", f"Each turn has a limit of {LIMIT} seconds.")
    await ask(host, "", "You ran out of time")
    assert time.monotonic() - began >= LIMIT
    await ask(guest, "", "Your move")
    return time.monotonic() - began


async def main():
    rooms = [await open_room(number + 1) for number in range(GAME_COUNT)]
    waits = await asyncio.wait_for(asyncio.gather(*(stall(*room) for room in rooms)), 30)
    print(f"guests waited {min(waits):.2f} to {max(waits):.2f} s")
    for host, guest in rooms:
        host[1].close()
        guest[1].close()


with running_server("--turn-seconds", str(LIMIT)):
    asyncio.run(main())
