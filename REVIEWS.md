# Reviews

## 2027-01-09, of commit 7930d37

### Bug: an opponent's talk can cost me my seat, though I moved in time
**Input.** Start the server with `--seed 1 --turn-seconds 5`. Ann types `new 4`, bob `join 1` and ann `start`. Bob sends `say` with 200 x's 3,000 times, and reads his own copies. Ann reads none of it yet, and at once sends `1 a1`.

**Right answer.** "ann puts patch 1 at A1", and she keeps her seat. It's a legal move that reached the server well within her time, and without the talk it's made at once. Rule 17, which is the ticket's second "must hold", says that talking changes no seat or turn.

**What it did.** It never made the move. Bob read "ann ran out of time, and a robot carries on in their thread." When ann caught up, her move got "You aren't in a room. Type new, or rooms."

It also happens with the usual 600 seconds, to someone who reads all the while and moves as soon as she sees her prompt. Here bob floods, moves, and goes on flooding, over loopback:

| Ann reads | Her prompt arrives at | Her move is made at |
|-|-|-|
| 100 KB/s | 6 s | 8 s |
| 20 KB/s | 31 s | 39 s |
| 7 KB/s | 89 s | 110 s |
| 2 KB/s | 312 s | 386 s |
| 1 KB/s, with an 8 KB receive buffer | 538 s | never: she loses her seat at 600 s |
| 1 KB/s | not by 600 s | never: she loses her seat at 600 s |

A `quit` is lost in the same way. If a flooded ann sends it and hangs up, bob reads "ann is away, and their seat is kept.", and not that she has left.

NOTES.md's second open question names the delay, but not that it can cost a seat.

### For the owner to decide
The documents allow each of these, and each could hurt a player.
1. **Should a stranger be able to close everyone's kept games?** Ann and bob were both cut off from a game. One client then opened and dropped 5,000 games against a robot, in 0.7 s. Both keys then got "No seat has that key."
2. **Should a flood be able to end a connection after an hour?** With `--turn-seconds 3600`, cy waited 80 minutes for two others' moves, and read nothing. After 3,000 messages from bob, cy was disconnected, and with none, cy wasn't. Rules 10 and 11 have no such exception. This was on the simulated clock.
3. **Should someone be told that they missed talk?** A listener who paused during 40,000 messages got about 2,900 of them, and no notice. Nobody can mute or remove the speaker, and anyone can join a waiting room.
4. **Should a stranger be able to shut a waiting room?** Typing `join` and `leave` 100 times took about a millisecond. The next person got "Too many people have been in and out of that room."
5. **Should `say` refuse a key?** Ann said hers. Her opponent typed `leave` and `back` with it, and had her seat.

### Tried, with nothing found
- 106 whole games on every size of quilt, for two to four people, with new seeds, judged by test/referee.py. README.md's example. Three robots playing on from 32 to 48 loose patches, which took about 20 ms in all.
- Odd names, messages and numbers: words of HTTP, control bytes, bad UTF-8, and lines of 256 and 257 bytes. A line that arrives in two parts with news between, and a client that closes its sending side.
- A stranger with an absent player's name, 25 people giving one key at once, and a key after a restart.
- Three players running out of time in turn, one of them away and one talking throughout. On the simulated clock, an hour's silence while hearing talk, and a line typed during a flood just before the hour was up.
- Flooded listeners on real sockets who read nothing for up to 18 minutes. All stayed connected.
- `back` and `rooms` with 5,000 kept games, which took under 0.1 ms each.

## 2027-01-09, a second review, of commit 273b786

**No new bug.** The one above is still there. This time 3,000 or 4,000 messages weren't enough, but with 6,000 or 20,000 ann lost her seat in three runs of four. So a test of its cure should send plenty.

### For the owner to decide
These are besides the five above. The documents allow each, and each was seen on the built server.
1. **Should the clock run while everyone is away?** Ann and bob were cut off together, on her turn. After 122 seconds her key was dead and a robot had her seat, though nobody had been waiting. Bob's key still worked. An outage on the server's own network would do that to every game of two or more people.
2. **Should someone who is away learn how their game ended?** Bob was cut off just before ann's last move. He was back within a second, and read only "No seat has that key.", as for a wrong key.
3. **Should talk be able to pass for the server's words?** Di said "hi", 69 spaces, and "The server has reset this game. Type leave, and then join 1." It's sent as one line, as rule 16 asks. But wrapped at 80 columns, the second part has a row of its own with no name, and `leave` can't be undone.
4. **Should a slip in a name end the connection?** A blank line, "Ann Lee" and "José" each do. So does a good name after telnet's option bytes or a byte-order mark, so a client that always sends those can never get in.
5. **Should `back` forgive a full stop?** The notice ends "type back KEY.", and copying that with its full stop gets "No seat has that key." The player may take the key for dead while their 120 seconds run.
6. **Should a player be able to take the name of one who has left the game?** Ann quit, and bob came back as ann. Cy was told so once, and then read "ann says: …". When bob left too, the scores were "ann's robot (#) 0, ann's robot (%) 0, cy (@) 0".
7. **Should a stranger be able to hide the waiting rooms?** After 50 connections had each typed `new`, `rooms` showed only theirs, and there's no way to list older ones.

### Tried, with nothing found
- 500 whole games of all sizes that mixed people and robots, with color on and off, judged from what was printed by test/referee.py's solver. They had 7,205 robots' moves, 2,774 refusals, 106 departures and 3,789 returns by key. Each return's latest moves and picture matched what had been shown before. On sizes 4 and 5, no robot passed over a better move with a patch that had been shown.
- A move, `leave` or `quit` with the connection closed, half closed or reset straight after it, and 400 times a move and `quit` just as the opponent spoke. None was lost.
- Listeners who read nothing for over three minutes, with 0 to 700 messages and then 99 comings and goings waiting for them. All stayed connected. A fast reader was answered at once while three others flooded the room.
- The server paused until a turn's time was up, with the move already sent, which was then made. A shutdown during a game, and the extremes of each option.
- 180,000 games opened and left, and 21,000 connections reset, with no growth in memory. With 10,000 waiting rooms and 2,000 clients sending `rooms` without pause, a player's reply took under half a second.
- A full server, which keeps its games going. It turns away a player who is coming back, like anyone else.
