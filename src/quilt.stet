// The quilt, and the one way to change it. Other modules can't write its layout.
import ./layout { Arrangement, Layout, Reason, Thread }
import ./patch { Patch, Pose, Spot }
import ./rules {
  can_be_arranged, explains, has_no_match, has_no_match_away_from, has_pose, is_agreed, is_true_of,
  is_valid, keeps_sewn, scores_for, sews_exactly,
}

pub type Quilt { pub readonly layout: Layout = Layout {} }
  // No two touching edges match.
  claim has_no_match(@layout.patches, @layout.turned)
  claim every spot, _ in @layout.sewn { @layout.patches.has(spot) }
  claim @layout.patches.size <= patch.max_spot_count

pub fn Quilt.new() -> Quilt { Quilt {} }

// Why a patch can lie neither way.
pub data Refusal { if_upright: Reason, if_turned: Reason }

pub spec fn Refusal.rules_out_both(self, layout: Layout, spot: Spot) -> Bool {
  @if_upright.chain[0] == Pose { spot, lie: :upright }
    and is_true_of(layout, @if_upright)
    and @if_turned.chain[0] == Pose { spot, lie: :turned }
    and is_true_of(layout, @if_turned)
}

// Adds a patch, and sews down every patch that's left with only one way to lie. Returns why each of
// those can't lie the other way, in an order in which no reason relies on a later one.
pub fn Quilt.place(edit self, spot: Spot, patch: Patch, thread: Thread) -> List<Reason> {
  require not @layout.patches.has(spot)
  spec before = old @layout
  spec proposed = with_patch(before, spot, patch)

  // A patch is refused exactly when no way of turning the loose patches avoids every match.
  claim succeeds == can_be_arranged(proposed)
  claim if fails { identical(self, old self) }
  claim if succeeds { identical(@layout.patches, proposed.patches) }
  claim keeps_sewn(before, @layout)
  claim if succeeds { sews_exactly(proposed, thread, @layout) }
  claim if succeeds { scores_for(thread, result.size, before, @layout) }

  // The new patch is drawn upright if it can be.
  claim if succeeds { @layout.turned.has(spot) == is_agreed(proposed, spot, true) }

  // Whatever happens comes with true reasons.
  claim if succeeds { explains(result, before.sewn, @layout) }
  claim if fails refusal { refusal.rules_out_both(proposed, spot) }

  proof only_new_patch_can_match(@layout, spot, patch)
  var layout = make_room(with_patch(@layout, spot, patch), spot)
  reasons = sew_forced(edit layout, thread)
  proof patches_are_few(layout.patches)
  @layout = layout
  reasons
}

pub spec fn Quilt.has_room_for(self, spot: Spot, patch: Patch) -> Bool {
  opaque

  not @layout.patches.has(spot) and can_be_arranged(with_patch(@layout, spot, patch))
}

// Whether `place` would take this patch.
pub fn Quilt.accepts(self, spot: Spot, patch: Patch) -> Bool {
  claim result == @has_room_for(spot, patch)
  claim never panics
  claim terminates

  if @layout.patches.has(spot) { return false }
  _ = make_room(with_patch(@layout, spot, patch), spot) catch _ { return false }
  true
}

// Puts a loose patch down, whether or not it matches its neighbors.
pub fn with_patch(take layout: Layout, spot: Spot, patch: Patch) -> Layout {
  claim every each: Spot {
    result.patches.get(each) == if each == spot { patch } else { (old layout).patches.get(each) }
  }

  claim identical(result.turned, old layout.turned) and identical(result.sewn, old layout.sewn)

  layout.patches[spot] = patch
  layout
}

proof fn patches_are_few(patches: Map<Spot, Patch>) {
  claim patches.size <= patch.max_spot_count

  pigeonhole_in_range(patches.keys(), rules.spot_number, 0, patch.max_spot_count)
}

proof fn only_new_patch_can_match(layout: Layout, spot: Spot, patch: Patch) {
  require has_no_match(layout.patches, layout.turned)
  claim has_no_match_away_from(with_patch(layout, spot, patch), spot)
}

// Lays the new patch at `spot` upright if it can be, and turns the others as needed to suit it.
fn make_room(take layout: Layout, spot: Spot) -> Layout fails Refusal {
  proved require not layout.sewn.has(spot), has_no_match_away_from(layout, spot)
  claim succeeds == can_be_arranged(old layout)
  claim if fails refusal { refusal.rules_out_both(old layout, spot) }
  claim if succeeds {
    is_valid(old layout, result.turned)
      and identical(result.patches, old layout.patches)
      and identical(result.sewn, old layout.sewn)
      and result.turned.has(spot) == is_agreed(old layout, spot, true)
  }

  layout.turned = match layout.suppose(Pose { spot, lie: :upright }) {
    :possible(turned) => turned
    :impossible(if_upright) => match layout.suppose(Pose { spot, lie: :turned }) {
      :possible(turned) => turned
      :impossible(if_turned) => fail Refusal { if_upright, if_turned }
    }
  }

  layout
}

// Sewing a patch shortens the reasons for its neighbors, so taking the simplest each time tells the
// story as a row of dominoes.
fn sew_forced(edit layout: Layout, thread: Thread) -> List<Reason> {
  proved require has_no_match(layout.patches, layout.turned)
  spec before = old layout
  claim identical(layout.patches, before.patches) and identical(layout.turned, before.turned)
  claim every spot, owner in before.sewn { layout.sewn.get(spot) == owner }
  claim every spot: Spot {
    if not before.sewn.has(spot) {
      is_won = before.patches.has(spot) and is_agreed(before, spot, before.turned.has(spot))
      layout.sewn.get(spot) == if is_won { thread } else { none }
    }
  }

  claim explains(result, before.sewn, layout)
  claim scores_for(thread, result.size, before, layout)

  var reasons = List<Reason>()
  while shortest_reason(layout) is some(reason) {
    invariant every spot, owner in before.sewn { layout.sewn.get(spot) == owner }
    invariant every spot, owner in layout.sewn {
      before.sewn.has(spot)
        or (owner == thread
          and before.patches.has(spot)
          and is_agreed(before, spot, before.turned.has(spot)))
    }

    invariant every way: Arrangement { is_valid(layout, way) == is_valid(before, way) }
    invariant explains(reasons, before.sewn, layout)
    decreases layout.patches.keys().count(spot => not layout.sewn.has(spot))

    layout.sewn[reason.supposed().spot] = thread
    reasons.push(reason)
  }

  reasons
}

// Of the loose patches that can't be flipped, returns the reason for the one that's simplest to
// explain.
fn shortest_reason(layout: Layout) -> Reason? {
  proved require has_no_match(layout.patches, layout.turned)
  claim if result is some(reason) { is_grounds_to_sew(layout, reason) }
  claim if result is none {
    every spot, _ in layout.patches {
      layout.sewn.has(spot) or not is_agreed(layout, spot, layout.turned.has(spot))
    }
  }

  var shortest: Reason? = none
  for spot, _ in layout.patches {
    invariant if shortest is some(reason) { is_grounds_to_sew(layout, reason) }

    if layout.sewn.has(spot) { continue }
    :impossible(reason) = layout.suppose(layout.pose_at(spot).flipped()) else continue
    if reason.chain.size == 1 { return reason }
    if shortest is some(best) and best.chain.size <= reason.chain.size { continue }
    shortest = reason
  }

  shortest
}

spec fn is_grounds_to_sew(layout: Layout, reason: Reason) -> Bool {
  spot = reason.chain[0].spot
  layout.patches.has(spot)
    and not layout.sewn.has(spot)
    and is_agreed(layout, spot, layout.turned.has(spot))
    and is_true_of(layout, reason)
    and not has_pose(layout.turned, reason.chain[0])
}
