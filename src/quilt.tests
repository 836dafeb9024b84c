import random
import ./patch { Color }
import ./samples { at, edges, turned, upright }

fn quilt_of(patches: [(Str, Str)]) -> Quilt {
  var quilt = Quilt()
  for (spot, letters) in patches { _ = quilt.place(at(spot), edges(letters), 0) }
  quilt
}

// A patch "byrr" at A2 closes a loop with these, which only works with A1 upright.
const three_corners: [(Str, Str)] = [("a1", "rryb"), ("b1", "ryyb"), ("b2", "ryyb")]

test "closing a loop sews a patch that the move didn't place" {
  var quilt = quilt_of(three_corners)
  expect quilt.layout.sewn.is_empty()

  reasons = quilt.place(at("a2"), edges("byrr"), 1)
  expect reasons.map(reason => reason.supposed()) == [turned("a1")]
  expect quilt.layout.sewn == Map.of_pairs([(at("a1"), 1)])
}

test "one patch can force a string right across the quilt" {
  var quilt = quilt_of(["a1", "b1", "c1", "d1", "e1", "f1", "g1"].map(spot => (spot, "rryb")))
  reasons = quilt.place(at("h1"), edges("rbyb"), 1)
  expect reasons.map(reason => "{reason.supposed().spot}").join(" ") == "G1 F1 E1 D1 C1 B1 A1"
  expect reasons[6] == Reason { chain: [turned("a1")], obstacle: upright("b1") }
}

test "a patch that looks the same both ways is never sewn" {
  expect quilt_of([("a1", "rbrb"), ("b1", "yryr")]).layout.sewn.is_empty()
}

test "a patch is refused if it fits neither way, and the quilt stays as it was" {
  var quilt = quilt_of([("a1", "rbyb")])
  before = copy quilt
  expect not quilt.accepts(at("b1"), edges("rbyb"))
  expect quilt.place(at("b1"), edges("rbyb"), 1) fails Refusal { .. }
  expect quilt == before
}

// ## A model that tries every arrangement

data Piece { column: Int, row: Int, colors: [Color; 4] }  // Clockwise from the top.

// Bit i of `way` says whether piece i is turned.
fn is_turned(way: Int, i: Int) -> Bool { (way >> i) % 2 == 1 }

fn shown(pieces: [Piece], way: Int, i: Int, side: Int) -> Color {
  pieces[i].colors[(side + if is_turned(way, i) { 2 } else { 0 }) % 4]
}

fn is_valid_way(pieces: [Piece], way: Int) -> Bool {
  for i, a in pieces {
    for j, b in pieces {
      is_beside = b.row == a.row and b.column == a.column + 1
      is_below = b.column == a.column and b.row == a.row + 1
      if is_beside and shown(pieces, way, i, 1) == shown(pieces, way, j, 3) { return false }
      if is_below and shown(pieces, way, i, 2) == shown(pieces, way, j, 0) { return false }
    }
  }

  true
}

fn valid_ways(pieces: [Piece]) -> List<Int> {
  List.filled_by(1 << pieces.size, way => way).filter(way => is_valid_way(pieces, way))
}

test "a quilt agrees with a model that tries every arrangement" (seed: Int, is_any_patch: Bool) {
  var rng = random.new(seed), quilt = Quilt()
  var pieces = List<Piece>(), spots = List<Spot>(), owners = Map<Spot, Thread>()
  for thread in 0..24 {
    spot = Spot { column: rng.below(3), row: rng.below(3) }
    [top, right, bottom, left] = List.filled_by(4, _ => Color.all[rng.below(3)]) else panic("four")

    // A patch with like edges opposite forces so much that it leaves few loops to find.
    if spots.has(spot) or (not is_any_patch and (top == bottom or left == right)) { continue }

    patch = Patch { top, right, bottom, left }
    piece = Piece { column: spot.column, row: spot.row, colors: [top, right, bottom, left] }
    ways = valid_ways(pieces + [piece])
    expect quilt.accepts(spot, patch) == not ways.is_empty()
    if ways.is_empty() {
      expect quilt.place(spot, patch, thread) fails Refusal { .. }
      continue
    }

    reasons = quilt.place(spot, patch, thread)
    pieces.push(piece)
    spots.push(spot)

    var way_now = 0
    for i, each in spots {
      if quilt.layout.turned.has(each) { way_now += 1 << i }
      is_agreed = ways.all(way => is_turned(way, i) == is_turned(ways[0], i))
      is_won = is_agreed and not owners.has(each)
      expect reasons.count(reason => reason.supposed().spot == each) == if is_won { 1 } else { 0 }
      if is_won { owners[each] = thread }
    }

    expect ways.has(way_now)
    expect quilt.layout.turned.has(spot) == ways.all(way => is_turned(way, pieces.size - 1))
    expect quilt.layout.sewn == owners
  }
}

test "of the patches that a move sews, the one with the shortest reason is told first" (seed: Int) {
  var rng = random.new(seed), quilt = Quilt()
  for _ in 0..40 {
    spot = Spot { column: rng.below(4), row: rng.below(4) }
    (down, across) = (rng.sample(Color.all, 2), rng.sample(Color.all, 2))
    patch = Patch { top: down[0], right: across[0], bottom: down[1], left: across[1] }
    if not quilt.accepts(spot, patch) { continue }

    sewn_before = copy quilt.layout.sewn
    reasons = quilt.place(spot, patch, 0)
    unsewn = Layout { ..quilt.layout, sewn: sewn_before }
    for reason in reasons {
      :impossible(own) = unsewn.suppose(reason.supposed()) else panic("it was forced")
      expect reasons[0].chain.size <= own.chain.size
    }
  }
}
