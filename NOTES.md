# Notes

## Rules that must always hold
1. No two touching edges match.
2. My patch is refused exactly when no way of turning the loose patches would avoid every match.
3. My move wins me exactly the loose patches that all valid arrangements now agree on.
4. A sewn patch never turns or changes owner, and my move changes no other patch's place or colors, on the quilt or in the tray.
5. Every patch that's sewn or refused comes with reasons, and they're true.
6. Nobody moves out of turn, and a move that's rejected changes nothing.
7. When it's my turn there's a move that I can make, and at the end whoever sewed the most wins.
8. A legal move never ends in a panic, and I'm never left waiting for a robot.
9. Nobody can get me disconnected, either by making more news than I can read or by making me wait for their move.
10. A turn uses all of the time when someone is connected to its game, and no other, and never gets any back. Nobody can keep me waiting beyond its limit. The clock takes my seat only when I've had my whole time for this very turn, or have been away for 120 unbroken seconds of it.
11. Running out of time changes no patch or score. Going away and coming back change no patch, tray, score or turn.
12. Only the host starts a game or seats a robot.
13. Another person can get my seat only by giving its key. Of its own accord, the server shows that key only to whoever holds the seat. A finished game's key shows its own game's result, and never gets anyone a seat.
14. What I say is read only by the people in my room, on one line that begins with my own name.
15. Talking changes no patch, tray, score, seat, turn or clock, so a move that I send in time is made, whatever anyone has said.

## Other rules that a player would notice
These are the ones that neither SPEC.md nor README.md gives.

### Playing
- The new patch counts. If it has only one way to lie, it's sewn and won like any other.
- A dealt patch has different colors on opposite edges, so nothing is sewn until patches close a loop.
- A new patch is drawn upright if it can be, even if other loose patches have to turn for that.
- When a move sews several patches, the one with the shortest reason is told first.
- The last tray isn't shown if the quilt is full.
- The robot takes the most patches that it can at once, and doesn't look ahead.

### Names and rooms
- A name is shown in lower case, and is held until its connection ends.
- A reserved word or a taken name gets another try, and isn't one of the slips. `quit` in place of a name says goodbye. A mistyped command never ends a connection.
- Before the game, a guest's `start` or `robot` is refused for not being the host's before any other reason, and their `look` or move is told which host they're waiting for. The room is told when it has a new host.
- After a room's 100th join, its people are told that nobody else can join. They can still add robots and play.
- A room closes when its game ends, or when its last person leaves.

### The clock
- Nothing that anyone types restarts a turn's clock, not even a refused move or `back`.
- Running out of time is like `leave` but for the words, so the player stays connected, in no room. A move that arrives just then is either made, and the seat kept, or not made at all.
- If you're away when "One minute left." is due, you miss it.

### Keys
- Each person is told their key just before a game's first picture, so after the moves of any robots that sit first. It's 12 letters and digits that don't depend on `--seed`.
- While you're away, no robot moves for you, and your name is free for anyone.
- `back` gives you the seat under your present name, and tells you your seconds left if it's your turn and it has a limit. A connection that still had the seat is told, and is then in no room. The others hear that you're back, but not that it was the key's last use.
- `back` is refused if you're in a room, then if the key is wrong or dead, and then if another of that game's people is away under your name. A refusal isn't a use of the key.
- A key is refused from the moment that its seat's or its game's time is up, even if the server has yet to act on that.
- Each finished game counts toward the 5,000 results, even if robots finished it or it had no living key. One that closes unfinished doesn't.

### Talk
- `say` needs a space or a tab after it, or the end of the line. It's refused if you're in no room, then if the message is empty, then if it's too long or not printable ASCII, and then if it's too much talk. Only the speaker reads a refusal.
- Someone who comes back under another name has that name's count of messages. Nothing resets a room's counts.

### Connections
- A connection also ends after five minutes of silence before it has a name, a line over 256 bytes, a minute in which it takes none of the output that's being sent, or 256 KB of waiting output other than other people's talk.
- While some of other people's talk is still on its way to you, that minute has no limit. It's an hour if your commands are waiting too, or your connection is ending.
- Hearing talk doesn't end your silence. Your hour starts afresh when you stop being in a game with another person.
