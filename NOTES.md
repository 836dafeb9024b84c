# Notes

## Open questions about the spec
- **Is it right that my commands wait while I have over 128 KB of my own replies and news to read?** Talk doesn't count toward that, but it can fill my link, and then the rest backs up sooner. It takes about 70 `rules`, all unread. Without the wait, asking for a lot at once would get me disconnected for falling behind.
- **Should a game close at once when I leave its only other person, who has been away for a day?** Now that a clock can stand still, two people can be away for 23 hours, and one can come back and later leave. The ticket keeps the one-person day as it was, so it counts from the other's cut.

## Rules that must always hold
1. No two touching edges match.
2. My patch is refused exactly when no way of turning the loose patches would avoid every match.
3. My move wins me exactly the loose patches that all valid arrangements now agree on.
4. A sewn patch never turns or changes owner.
5. Every patch that's sewn or refused comes with reasons, and they're true.
6. Nobody moves out of turn, and a move that's rejected changes nothing.
7. When it's my turn there's a move that I can make, and at the end whoever sewed the most wins.
8. My move changes no other patch's place or colors, on the quilt or in the tray.
9. A legal move never ends in a panic, and I'm never left waiting for a robot.
10. Nobody can get me disconnected by making more news than I can read.
11. Nobody can keep me waiting for their move beyond the limit, and waiting for it never gets me disconnected.
12. The clock takes my seat only when I've had my whole time for this very turn, or have been away for 120 unbroken seconds of it, and it changes no patch or score.
13. Only the host starts a game or seats a robot.
14. Another person can get my seat only by giving its key, and the server shows that key only to whoever holds the seat.
15. Going away and coming back change no patch, tray, score or turn, and never give back time that a turn has used.
16. What I say is read only by the people in my room, on one line that begins with my own name.
17. Talking changes no patch, tray, score, seat, turn or clock.
18. A move that I send in time is made, whatever anyone has said.
19. Time when nobody is connected to my game never counts against my turn, and all other time does.
20. A finished game's key shows its own game's result, and never gets anyone a seat.

## Other rules that a player would notice
- The new patch counts. If it has only one way to lie, it's sewn and won like any other.
- A patch needn't touch the quilt, so any empty spot will do.
- Patches come from a tray of three that everyone shares, refilled at random.
- A refusal doesn't cost the turn. The player is told why, and tries again.
- A game ends when no patch in the tray fits any empty spot. Most patches sewn wins, and loose ones count for nobody.
- The last tray is shown if the game ends with empty spots, and not if the quilt is full.
- A dealt patch has different colors on opposite edges, so nothing is sewn until patches close a loop.
- A new patch is drawn upright if it can be, even if other loose patches have to turn for that.
- When a move sews several patches, the one with the shortest reason is told first.
- Seats move in the order in which they sat down.
- The host is the person who has sat in the room longest. Before the game, anyone else's `start` or `robot` is refused for that before any other reason, and the room is told when it has a new host.
- Players who share the highest score tie.
- The robot takes the most patches that it can at once, and doesn't look ahead.
- Before the game, a guest's `look` or move is told which host they're waiting for.
- Each person is told a key just before a game's first picture, so after the moves of any robots that sit first. It's 12 letters and digits that don't depend on `--seed`, and `key` repeats it.
- A key dies when its seat goes to a robot, when its room closes, or after its 20th successful use. The reply to that use ends by saying so, and the others aren't told.
- If you have a living key and your connection ends in any way but `quit`, even for silence or a long line, you're away. Your seat is kept, no robot moves for you, and your name is free for anyone.
- After `leave` or `quit`, or a lost connection with no living key, you can't come back to that game. Your patches stay in your thread.
- `back KEY` gives you the seat under your present name, with each seat's latest move, the picture, and your seconds left if your clock is running. A connection that still had the seat is told, and is then in no room. The others hear that you're back either way.
- `back` is refused if you're in a room, then if the key is wrong or dead (with its game's result, if that's remembered), and then if another of that game's people is away under your name. A refusal isn't a use of the key.
- A game that robots finish while its people are away has a result like any other. Each finished game counts toward the 5,000 that are remembered, even with no living key, and one that closes unfinished doesn't.
- A key is refused from the moment that its seat's or its game's time is up, even if the server has yet to act on that.
- A room closes when its game ends, when its last person leaves, 24 hours after its only person was cut off, or with several people after 24 unbroken hours with nobody connected.
- At most 5,000 games are kept with nobody connected. One more closes the one that has been so for longest.
- A room can be joined 100 times in all. Then its people are told that nobody else can join, and they can still add robots and play.
- Games and keys don't outlast the server. There are no accounts, and nothing is saved.
- `say` needs a space or a tab after it, or the end of the line. It's refused if you're in no room, then if the message is empty, then if it's anything but 1 to 200 printable ASCII characters, and then if it's too much talk. Only the speaker reads a refusal.
- The limit of 10 messages goes by name, so someone who comes back under another name has that name's count. Each room has counts of its own, and nothing resets them.
- `say` passes on a key like anything else. Rule 14 covers only what the server tells of its own accord.
- `rooms` shows the 50 newest that can be joined.
- A name is 1 to 12 letters or digits, is shown in lower case, and is held until its connection ends. A connection's first two lines that aren't names get another try, and the third ends it. A mistyped command never does.
- `you`, `robot` and `help`, in any case, aren't names. They and a taken name get another try, and don't count toward those three. `quit` in place of a name says goodbye.
- Nothing that anyone types restarts a turn's clock, not even a refused move. It stops if the mover becomes the only person in the game. Someone who is away still counts as a person, for clocks and for silence.
- A running clock also runs out after 120 unbroken seconds away during that turn. Coming back ends those, and restarts nobody's clock. Time with nobody connected neither counts toward them nor breaks them.
- If you're away when "One minute left." is due, you miss it.
- Running out of time is like `leave` but for the words, so the player stays connected, in no room. A move that arrives just then is either made, and the seat kept, or not made at all.
- A connection ends after an hour of silence (five minutes before it has a name), a line over 256 bytes, a minute in which it takes none of the output that's being sent, or 256 KB of output that's waiting to be sent.
- Other people's talk doesn't count toward those 256 KB, and you miss any line of it that would put more than that in wait for you, without being told.
- While some of other people's talk is still on its way to you, that minute for taking output has no limit. It's an hour if your commands are waiting too, or your connection is ending.
- Hearing talk doesn't end your silence.
- Silence doesn't count while you're in a game with another person, and your hour starts afresh when that stops being so.
