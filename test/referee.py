#!/usr/bin/env python3
"""Plays whole games on the largest quilt against the built server, and referees them.

It knows only what a player is shown. It works out each refusal and stitch by its own method, the
transitive closure of the implications, and checks every printed reason against the picture.
When a game ends early, it checks that nothing in the last tray fits.
"""
import random
import re

from harness import Client, running_server

SIZE = 8
MARKS = "#%@="
STEPS = [(0, -1), (1, 0), (0, 1), (-1, 0)]  # Like a patch's edges, clockwise from the top.
LIES = ["upright", "turned"]
OUTCOMES = [
    "The winner is {}.",
    "It's a tie between {} and {}.",
    "It's a tie between {}, {} and {}.",
    "It's a tie between {}, {}, {} and {}.",
]


def spot_of(word):
    return ord(word[0]) - ord("A"), int(word[1]) - 1


def word_of(spot):
    return f"{chr(ord('A') + spot[0])}{spot[1] + 1}"


def shows(patches, spot, turned, neighbor):
    side = STEPS.index((neighbor[0] - spot[0], neighbor[1] - spot[1]))
    return patches[spot][(side + 2 * turned) % 4]


def forced_lies(patches):
    """Maps each spot with just one way to lie to that way, or returns None if nothing is valid."""
    number = {spot: 2 * i for i, spot in enumerate(patches)}
    implies = [0] * (2 * len(patches))
    for a in patches:
        for b in [(a[0] + x, a[1] + y) for x, y in STEPS if (a[0] + x, a[1] + y) in patches]:
            for i, j in [(0, 0), (0, 1), (1, 0), (1, 1)]:
                if shows(patches, a, i, b) == shows(patches, b, j, a):
                    implies[number[a] + i] |= 1 << (number[b] + 1 - j)
    for k in range(len(implies)):
        implies = [row | implies[k] if row >> k & 1 else row for row in implies]
    ways = {s: [i for i in (0, 1) if not implies[n + i] >> (n + 1 - i) & 1] for s, n in number.items()}
    return {s: lies[0] for s, lies in ways.items() if len(lies) == 1} if all(ways.values()) else None


def read_tiles(lines):
    """Reads three lines of a picture as {column: (edges as drawn, is turned, owner)}."""
    tiles = {}
    for column in range(SIZE):
        top, middle, bottom = (line.ljust(80)[3 + 7 * column:][:5] for line in lines)
        if middle[2] in "^v":
            edges = (top[2] + middle[4] + bottom[2] + middle[0]).lower()
            tiles[column] = edges, int(middle[2] == "v"), MARKS.find(top[0])
    return tiles


def check_reason(text, patches, sewn, start, turned):
    """Checks the words that say why the patch at `start` can't lie as `turned` says."""
    assert text.startswith(f"If {LIES[turned]}"), text
    spot, lie = start, turned
    *steps, last = text.split("\n    ")[1:] or [text.split(", ", 1)[1]]
    for step in steps:
        pattern = r"(..) would show (\w+) to (..), so \3 would have to be (\w+)\."
        cause, color, effect, way = re.fullmatch(pattern, step).groups()
        effect, way = spot_of(effect), LIES.index(way)
        assert spot_of(cause) == spot, text
        assert color[0] == shows(patches, spot, lie, effect) == shows(patches, effect, 1 - way, spot)
        spot, lie = effect, way
    pattern = r"(..) would match the (\w+) edge of (?:sewn (..)|(..) itself)\."
    cause, color, fixed, looped = re.fullmatch(pattern, last).groups()
    other = spot_of(fixed or looped)
    assert (cause == "it" or spot_of(cause) == spot) and (fixed or other == start), text
    other_lie = sewn[other] if fixed else turned
    assert color[0] == shows(patches, spot, lie, other) == shows(patches, other, other_lie, spot)


class Game:
    ENDINGS = ("Your move", "Waiting for", "Game over")

    def __init__(self, names):
        self.players = [Client(name) for name in names]
        self.room = int(re.match(r"You've opened room (\d+)", self.players[0].ask(f"new {SIZE}"))[1])
        for player in self.players[1:]:
            assert player.ask(f"join {self.room}").startswith(f"{player.name} sits down")
        self.patches, self.sewn, self.owners = {}, {}, {}
        self.tray = [None] * 3  # A slot is None until its new patch is shown.
        self.refusals = self.longest_string = 0
        self.players[0].send("start")
        views = [player.read_until(*self.ENDINGS) for player in self.players]
        self.check_view(views[0])
        self.check_prompts(views)

    def check_prompts(self, views):
        mover = self.players[len(self.patches) % len(self.players)]
        for player, lines in zip(self.players, views):
            if self.is_over:
                assert lines[-1] == views[0][-1]
            elif player is mover:
                assert lines[-1].startswith(f"Your move, {mover.name}."), lines[-1]
            else:
                assert lines[-1] == f"Waiting for {mover.name}.", lines[-1]

    def check_view(self, lines):
        top = next(i for i, line in enumerate(lines) if line.startswith("     A")) + 1
        drawn = {(column, row): tile for row in range(SIZE)
                 for column, tile in read_tiles(lines[top + 3 * row:][:3]).items()}
        assert drawn.keys() == self.patches.keys()
        self.lies = {spot: turned for spot, (_, turned, _) in drawn.items()}
        for (x, y), (edges, turned, owner) in drawn.items():
            assert edges == (self.patches[x, y] * 2)[2 * turned:][:4]
            assert owner == self.owners.get((x, y), -1) and turned == self.sewn.get((x, y), turned)
            assert (x + 1, y) not in drawn or edges[1] != drawn[x + 1, y][0][3]
            assert (x, y + 1) not in drawn or edges[2] != drawn[x, y + 1][0][0]

        scores = [list(self.owners.values()).count(i) for i in range(len(self.players))]
        listed = [f"{p.name} ({mark}) {score}" for p, mark, score in zip(self.players, MARKS, scores)]
        assert lines[-2] == f"Sewn: {', '.join(listed)}", lines[-2]
        self.is_over = lines[-1].startswith("Game over")
        if self.is_over:
            winners = [p.name for p, score in zip(self.players, scores) if score == max(scores)]
            cause = "Nothing in the tray fits anywhere." if self.empty_spots() else "The quilt is full."
            outcome = OUTCOMES[len(winners) - 1].format(*winners)
            assert lines[-1] == f"Game over. {cause} {outcome}", lines[-1]
        if self.empty_spots():
            assert lines[top + 3 * SIZE:-6] == ["", "Tray 1      2      3"], lines
            tray = [edges for edges, _, _ in read_tiles(lines[-6:-3]).values()]
            assert len(tray) == 3 and all(kept in (None, shown) for kept, shown in zip(self.tray, tray))
            self.tray = tray
        else:
            assert lines[top + 3 * SIZE:-2] == [""], lines

    def empty_spots(self):
        return [(x, y) for x in range(SIZE) for y in range(SIZE) if (x, y) not in self.patches]

    def check_nothing_fitted(self):
        for patch in self.tray:
            for spot in self.empty_spots():
                assert forced_lies({**self.patches, spot: patch}) is None, f"{patch} fits at {spot}"

    def try_move(self, slot, spot):
        seat = len(self.patches) % len(self.players)
        mover = self.players[seat]
        patches = {**self.patches, spot: self.tray[slot]}
        forced = forced_lies(patches)
        move = f"{slot + 1} {word_of(spot)}"
        if forced is None:
            reply = mover.ask(move).removesuffix("\n")
            headline, *reasons = re.split(r"\n  (?=If)", reply)
            assert headline.startswith(f"That patch can't lie either way at {word_of(spot)}."), reply
            assert len(reasons) == 2, reply
            for turned, reason in enumerate(reasons):
                check_reason(reason, patches, self.sewn, spot, turned)
            self.refusals += 1
            return False

        mover.send(move)
        lines = mover.read_until(*self.ENDINGS)
        story = "\n".join(lines[:lines.index("")])
        stitches = re.findall(r"\n  (..) is sewn (\w+)\. (.*(?:\n    .*)*)", story)
        for word, way, reason in stitches:
            assert spot_of(word) not in self.sewn
            check_reason(reason, patches, self.sewn, spot_of(word), 1 - LIES.index(way))
            self.sewn[spot_of(word)], self.owners[spot_of(word)] = LIES.index(way), seat
        assert self.sewn == forced, story
        self.patches, self.tray[slot] = patches, None
        self.longest_string = max(self.longest_string, len(stitches))
        lies_before = self.lies
        self.check_view(lines)

        count = {0: "nothing", 1: "1 patch"}.get(len(stitches), f"{len(stitches)} patches")
        assert lines[0] == f"{mover.name} puts patch {slot + 1} at {word_of(spot)}, and sews {count}.", story
        moved = {word_of(each) for each, lie in lies_before.items() if self.lies[each] != lie}
        told = re.search(r"Turned around to make room: (.*)\.", story)
        assert moved == set(told[1].split(", ") if told else []), story

        views = [lines if player is mover else player.read_until(*self.ENDINGS) for player in self.players]
        assert all(view[:-1] == lines[:-1] for view in views)
        self.check_prompts(views)
        return True

    def take_turn(self, rng, is_stingy):
        """A stingy player tries to sew nothing, which builds up the longest strings."""
        moves = [(slot, spot) for slot in range(3) for spot in self.empty_spots()]
        rng.shuffle(moves)
        if is_stingy:
            keeps_loose = lambda move: forced_lies({**self.patches, move[1]: self.tray[move[0]]}) == self.sewn
            moves = [next(filter(keeps_loose, moves), moves[0])] + moves
        assert any(self.try_move(*move) for move in moves), "the game is stuck"


def main():
    with running_server():
        rng = random.Random(1)
        games = [Game([f"g{i}p{seat}" for seat in range(2 + i % 3)]) for i in range(12)]
        while not all(game.is_over for game in games):
            for i, game in enumerate(games):
                if not game.is_over:
                    game.take_turn(rng, is_stingy=i % 2 == 0)

    stuck = [game for game in games if game.empty_spots()]
    for game in stuck:
        game.check_nothing_fitted()

    refusals = sum(game.refusals for game in games)
    longest = max(game.longest_string for game in games)
    print(f"{refusals} refusals, up to {longest} patches sewn in one move, and {len(stuck)} early endings")
    assert refusals >= 50 and longest >= 20, "the games were too tame to show much"
    assert 2 <= len(stuck) < len(games), "the games didn't show both endings"


if __name__ == "__main__":
    main()
