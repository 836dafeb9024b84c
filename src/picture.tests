import ./samples { at, edges }

test "a quilt shows each patch as it lies, and whose thread it's sewn in" {
  layout = Layout {
    patches: Map.of(["a1", "b1", "d2", "a4"], spot => (at(spot), edges("rryb"))),
    turned: Set.of([at("d2"), at("a4")]),
    sewn: Map.of_pairs([(at("b1"), 0), (at("a4"), 3)]),
  }

  expect draw_quilt(layout, 4, :plain).lines() == [
    "     A      B      C      D",
    "   .-r-.  ##R##",
    " 1 b ^ r  B ^ R    .      .",
    "   '-y-'  ##Y##",
    "                        .-y-.",
    " 2   .      .      .    r v b",
    "                        '-r-'",
    "",
    " 3   .      .      .      .",
    "",
    "   ==Y==",
    " 4 R v B    .      .      .",
    "   ==R==",
  ]
}

test "the tray's patches are numbered, and upright" {
  expect draw_tray([edges("rryb"), edges("byrr"), edges("ybby")], :plain).lines() == [
    "Tray 1      2      3",
    "   .-r-.  .-b-.  .-y-.",
    "   b ^ r  r ^ y  y ^ b",
    "   '-y-'  '-r-'  '-b-'",
  ]
}

test "color only adds escape codes around the letters" (tray: Tray) {
  var stripped = draw_tray(tray, :color)
  for (code, initial) in [("97;41", "r"), ("30;43", "y"), ("97;44", "b")] {
    stripped = stripped.replace("\u{1b}[{code}m{initial}\u{1b}[0m", initial.upper_ascii())
  }

  expect stripped[4..]
    == draw_tray(tray, :plain)[4..].replace("r", "R").replace("y", "Y").replace("b", "B")
}
