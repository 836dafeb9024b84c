import ./samples { at, edges, turned, upright }

fn layout_of(patches: [(Str, Str)]) -> Layout {
  Layout { patches: Map.of(patches, ((spot, letters)) => (at(spot), edges(letters))) }
}

// In this row, the patches all have to lie the same way.
fn row_of_three() -> Layout { layout_of([("a1", "rryb"), ("b1", "rryb"), ("c1", "rryb")]) }

test "turning one patch turns those that it forces, and no others" {
  var layout = row_of_three()
  layout.patches[at("d1")] = edges("ryby")
  layout.turned.add(at("d1"))
  expect layout.suppose(upright("a1")) == :possible(Set.of([at("d1")]))
  expect layout.suppose(turned("a1")) == :possible(Set.of(["a1", "b1", "c1", "d1"].map(at)))
}

test "a chain can end at a sewn patch" {
  var layout = row_of_three()
  layout.sewn[at("c1")] = 0
  expect layout.suppose(turned("a1"))
    == :impossible(Reason { chain: [turned("a1"), turned("b1")], obstacle: upright("c1") })
}

test "a chain can come around to where it began" {
  layout = layout_of([("a1", "rryb"), ("b1", "ryyb"), ("b2", "ryyb"), ("a2", "byrr")])
  expect layout.suppose(upright("a1")) is :possible(_)

  chain = ["a1", "b1", "b2", "a2"].map(turned)
  expect layout.suppose(turned("a1")) == :impossible(Reason { chain, obstacle: turned("a1") })
}
