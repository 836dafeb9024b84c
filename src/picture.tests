import ./samples { at, edges }

test "a quilt shows each patch as it lies, and whose thread it's sewn in" {
  layout = Layout {
    patches: Map.of(["a1", "b1", "d2", "a4"], spot => (at(spot), edges("rryb"))),
    turned: Set.of([at("d2"), at("a4")]),
    sewn: Map.of_pairs([(at("b1"), 0), (at("a4"), 3)]),
  }

  expect draw_quilt(layout, 4).lines() == [
    "     A      B      C      D",
    "   .-r-.  ##R##",
    " 1 b ^ r  B ^ R    .      .",
    "   '-y-'  ##Y##",
    "                        .-y-.",
    " 2   .      .      .    r v b",
    "                        '-r-'",
    "",
    " 3   .      .      .      .",
    "",
    "   ==Y==",
    " 4 R v B    .      .      .",
    "   ==R==",
  ]
}

test "the tray's patches are numbered, and upright" {
  expect draw_tray([edges("rryb"), edges("byrr"), edges("ybby")]).lines() == [
    "Tray 1      2      3",
    "   .-r-.  .-b-.  .-y-.",
    "   b ^ r  r ^ y  y ^ b",
    "   '-y-'  '-r-'  '-b-'",
  ]
}
