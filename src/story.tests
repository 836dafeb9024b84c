import ./quilt { Quilt }
import ./samples { at, edges }

// Places the patches in order, and returns what's told of the last one.
fn story_of(patches: [(Str, Str)]) -> List<Text> {
  var sewing = Quilt(), told = ""
  for (spot, letters) in patches {
    before = copy sewing.layout
    reasons = sewing.place(at(spot), edges(letters), 0) catch refusal {
      told = tell_refusal(quilt.with_patch(before, at(spot), edges(letters)), refusal)
      continue
    }

    told = tell_effects(before, sewing.layout, reasons).join("\n")
  }

  told.lines().map(line => Text(line))
}

// The last of these closes a loop that only works with A1 upright.
const square: [(Str, Str)] = [("a1", "rryb"), ("b1", "ryyb"), ("b2", "ryyb"), ("a2", "byrr")]

test "a loop is told step by step" {
  expect story_of(square) == [
    "  A1 is sewn upright. If turned:",
    "    A1 would show blue to B1, so B1 would have to be turned.",
    "    B1 would show red to B2, so B2 would have to be turned.",
    "    B2 would show yellow to A2, so A2 would have to be turned.",
    "    A2 would match the red edge of A1 itself.",
  ]
}

test "a string is told as it falls, after the patches that had to turn around" {
  expect story_of([("a1", "rryb"), ("b1", "rryb"), ("c1", "rryr")])[..2]
    == ["  Turned around to make room: A1, B1.", "  B1 is sewn turned. If upright:"]
  expect story_of([("a1", "rryb"), ("b1", "rryb"), ("c1", "rryr")]).last()
    == "  A1 is sewn turned. If upright, it would match the red edge of sewn B1."
}

test "a refusal rules out both ways" {
  // A1 and C1 are sewn by patches under them, and both show red to B1.
  sewn_pair = [("a1", "rryb"), ("a2", "rbry"), ("c1", "rbyr"), ("c2", "rbry")]
  expect story_of(sewn_pair + [("b1", "brry")]) == [
    "That patch can't lie either way at B1. Try another move.",
    "  If upright, it would match the red edge of sewn C1.",
    "  If turned, it would match the red edge of sewn A1.",
  ]
}
