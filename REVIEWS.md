# Reviews

## 2027-01-09, of commit 7930d37

### Bug: an opponent's talk can cost me my seat, though I moved in time
**Input.** Start the server with `--seed 1 --turn-seconds 5`. Ann types `new 4`, bob `join 1` and ann `start`. Bob sends `say` with 200 x's 3,000 times, and reads his own copies. Ann reads none of it yet, and at once sends `1 a1`.

**Right answer.** "ann puts patch 1 at A1", and she keeps her seat. It's a legal move that reached the server well within her time, and without the talk it's made at once. Rule 17, which is the ticket's second "must hold", says that talking changes no seat or turn.

**What it did.** It never made the move. Bob read "ann ran out of time, and a robot carries on in their thread." When ann caught up, her move got "You aren't in a room. Type new, or rooms."

It also happens with the usual 600 seconds, to someone who reads all the while and moves as soon as she sees her prompt. Here bob floods, moves, and goes on flooding, over loopback:

| Ann reads | Her prompt arrives at | Her move is made at |
|-|-|-|
| 100 KB/s | 6 s | 8 s |
| 20 KB/s | 31 s | 39 s |
| 7 KB/s | 89 s | 110 s |
| 2 KB/s | 312 s | 386 s |
| 1 KB/s, with an 8 KB receive buffer | 538 s | never: she loses her seat at 600 s |
| 1 KB/s | not by 600 s | never: she loses her seat at 600 s |

A `quit` is lost in the same way. If a flooded ann sends it and hangs up, bob reads "ann is away, and their seat is kept.", and not that she has left.

NOTES.md's second open question names the delay, but not that it can cost a seat.

### For the owner to decide
The documents allow each of these, and each could hurt a player.
1. **Should a stranger be able to close everyone's kept games?** Ann and bob were both cut off from a game. One client then opened and dropped 5,000 games against a robot, in 0.7 s. Both keys then got "No seat has that key."
2. **Should a flood be able to end a connection after an hour?** With `--turn-seconds 3600`, cy waited 80 minutes for two others' moves, and read nothing. After 3,000 messages from bob, cy was disconnected, and with none, cy wasn't. Rules 10 and 11 have no such exception. This was on the simulated clock.
3. **Should someone be told that they missed talk?** A listener who paused during 40,000 messages got about 2,900 of them, and no notice. Nobody can mute or remove the speaker, and anyone can join a waiting room.
4. **Should a stranger be able to shut a waiting room?** Typing `join` and `leave` 100 times took about a millisecond. The next person got "Too many people have been in and out of that room."
5. **Should `say` refuse a key?** Ann said hers. Her opponent typed `leave` and `back` with it, and had her seat.

### Tried, with nothing found
- 106 whole games on every size of quilt, for two to four people, with new seeds, judged by test/referee.py. README.md's example. Three robots playing on from 32 to 48 loose patches, which took about 20 ms in all.
- Odd names, messages and numbers: words of HTTP, control bytes, bad UTF-8, and lines of 256 and 257 bytes. A line that arrives in two parts with news between, and a client that closes its sending side.
- A stranger with an absent player's name, 25 people giving one key at once, and a key after a restart.
- Three players running out of time in turn, one of them away and one talking throughout. On the simulated clock, an hour's silence while hearing talk, and a line typed during a flood just before the hour was up.
- Flooded listeners on real sockets who read nothing for up to 18 minutes. All stayed connected.
- `back` and `rooms` with 5,000 kept games, which took under 0.1 ms each.
