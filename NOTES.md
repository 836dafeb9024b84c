# Notes

## Open questions about the spec
The owner has decided every rule below, including the limit of 100 joins. Two points of wording are open.
- **Should a limit of 1 read "1 second"?** It reads "Each turn has a limit of 1 seconds.", as the ticket words that line.
- **Should a guest be told to type start?** Before the game, `look` or a move still gets "The game hasn't started. Type start." from a guest too, though only the host can.

## Rules that must always hold
1. No two touching edges match.
2. My patch is refused exactly when no way of turning the loose patches would avoid every match.
3. My move wins me exactly the loose patches that all valid arrangements now agree on.
4. A sewn patch never turns or changes owner.
5. Every patch that's sewn or refused comes with reasons, and they're true.
6. Nobody moves out of turn, and a move that's rejected changes nothing.
7. When it's my turn there's a move that I can make, and at the end whoever sewed the most wins.
8. My move changes no other patch's place or colors, on the quilt or in the tray.
9. A legal move never ends in a panic, and I'm never left waiting for a robot.
10. Nobody can get me disconnected by making more news than I can read.
11. Nobody can keep me waiting for their move beyond the limit, and waiting for it never gets me disconnected.
12. The clock takes my seat only when I've had my whole time for this very turn, and it changes no patch or score.
13. Only the host starts a game or seats a robot.

## Other rules that a player would notice
- The new patch counts. If it has only one way to lie, it's sewn and won like any other.
- A patch needn't touch the quilt, so any empty spot will do.
- Patches come from a tray of three that everyone shares, refilled at random.
- A refusal doesn't cost the turn. The player is told why, and tries again.
- A game ends when no patch in the tray fits any empty spot. Most patches sewn wins, and loose ones count for nobody.
- The last tray is shown if the game ends with empty spots, and not if the quilt is full.
- A dealt patch has different colors on opposite edges, so nothing is sewn until patches close a loop.
- A new patch is drawn upright if it can be, even if other loose patches have to turn for that.
- When a move sews several patches, the one with the shortest reason is told first.
- Seats move in the order in which they sat down.
- The host is the person who has sat in the room longest. Before the game, anyone else's `start` or `robot` is refused for that before any other reason, and the room is told when it has a new host.
- Players who share the highest score tie.
- The robot takes the most patches that it can at once, and doesn't look ahead.
- A player who leaves or is disconnected can't come back to that game. Their patches stay in their thread.
- A room closes when its game ends, or when its last person leaves.
- A room can be joined 100 times in all. Then its people are told that nobody else can join, and they can still add robots and play.
- Games don't outlast a connection or the server. There are no accounts, and nothing is saved.
- `rooms` shows the 50 newest that can be joined.
- A name is 1 to 12 letters or digits, is shown in lower case, and is held until its connection ends. Anything else in place of a name ends the connection, but a mistyped command doesn't.
- `you`, `robot` and `help`, in any case, aren't names, and get another try. `quit` in place of a name says goodbye.
- Nothing that anyone types restarts a turn's clock, not even a refused move. It stops if the mover becomes the only person in the game.
- Running out of time is like `leave` but for the words, so the player stays connected, in no room. A move that arrives just then is either made, and the seat kept, or not made at all.
- A connection ends after an hour of silence (five minutes before it has a name), a line over 256 bytes, a minute in which it takes none of the output that's being sent, or 256 KB of output that's waiting to be sent.
- Silence doesn't count while you're in a game with another person, and your hour starts afresh when that stops being so.
