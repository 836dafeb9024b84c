// The words of SPEC.md, as the terms that claims use. They're kept apart from the code that they
// judge, and call none of it.
import ./layout { Arrangement, Layout, Reason, Thread }
import ./patch { Lie, Patch, Pose, Spot }

spec fn as_seen(patch: Patch, lie: Lie) -> Patch {
  match lie {
    :upright => patch
    :turned => Patch { top: patch.bottom, right: patch.left, bottom: patch.top, left: patch.right }
  }
}

// Whether `b` is just to the right of `a` or just below it, with the same color where they touch.
spec fn matches_next(patches: Map<Spot, Patch>, a: Pose, b: Pose) -> Bool {
  if not (patches.has(a.spot) and patches.has(b.spot)) { return false }
  first = as_seen(patches[a.spot], a.lie)
  second = as_seen(patches[b.spot], b.lie)
  is_beside = b.spot.row == a.spot.row and b.spot.column == a.spot.column + 1
  is_below = b.spot.column == a.spot.column and b.spot.row == a.spot.row + 1
  (is_beside and first.right == second.left) or (is_below and first.bottom == second.top)
}

// Whether two patches in these poses have touching edges that match.
pub spec fn clash(patches: Map<Spot, Patch>, a: Pose, b: Pose) -> Bool {
  opaque

  claim if result {
    patches.has(a.spot) and patches.has(b.spot) and a.spot != b.spot
  }

  matches_next(patches, a, b) or matches_next(patches, b, a)
}

pub proof fn clash_is_mutual(patches: Map<Spot, Patch>, a: Pose, b: Pose) {
  about clash(patches, a, b)
  claim clash(patches, a, b) == clash(patches, b, a)
}

pub spec fn opposite(pose: Pose) -> Pose {
  Pose { spot: pose.spot, lie: if pose.lie is :turned { :upright } else { :turned } }
}

pub spec fn has_pose(way: Arrangement, pose: Pose) -> Bool {
  way.has(pose.spot) == (pose.lie is :turned)
}

pub spec fn has_no_match(patches: Map<Spot, Patch>, way: Arrangement) -> Bool {
  every a: Pose {
    every b: Pose {
      if clash(patches, a, b) { not (has_pose(way, a) and has_pose(way, b)) }
    }
  }
}

// Whether every match involves the patch at `spot`, as when it has just been put down.
pub spec fn has_no_match_away_from(layout: Layout, spot: Spot) -> Bool {
  every a: Pose {
    every b: Pose {
      if clash(layout.patches, a, b) and a.spot != spot and b.spot != spot {
        not (has_pose(layout.turned, a) and has_pose(layout.turned, b))
      }
    }
  }
}

// Whether `way` turns only loose patches, and avoids every match.
pub spec fn is_valid(layout: Layout, way: Arrangement) -> Bool {
  has_no_match(layout.patches, way)
    and every spot, _ in layout.sewn { way.has(spot) == layout.turned.has(spot) }
}

// Whether there's any way of turning the loose patches that avoids every match.
pub spec fn can_be_arranged(layout: Layout) -> Bool {
  any way: Arrangement { is_valid(layout, way) }
}

// Whether all valid arrangements agree that the patch at `spot` is turned, or all that it isn't.
pub spec fn is_agreed(layout: Layout, spot: Spot, is_turned: Bool) -> Bool {
  every way: Arrangement {
    if is_valid(layout, way) { way.has(spot) == is_turned }
  }
}

// Whether `after` has the patches of `before`, each where it was, and just this one more.
pub spec fn adds_patch(before: Layout, spot: Spot, patch: Patch, after: Layout) -> Bool {
  not before.patches.has(spot)
    and after.patches.size == before.patches.size + 1
    and every each: Spot {
      after.patches.get(each) == if each == spot { patch } else { before.patches.get(each) }
    }
}

// Whether no patch that was sewn `before` has turned or changed owner.
pub spec fn keeps_sewn(before: Layout, after: Layout) -> Bool {
  every spot, owner in before.sewn {
    after.sewn.get(spot) == owner and after.turned.has(spot) == before.turned.has(spot)
  }
}

// Whether every patch that was there `before` is still on its spot, and those that were sewn are as
// they were.
pub spec fn keeps_work(before: Layout, after: Layout) -> Bool {
  keeps_sewn(before, after)
    and every spot, patch in before.patches { after.patches.get(spot) == patch }
}

// Whether each loose patch of `proposed` is sewn in `after` exactly if all valid arrangements agree
// on it, and then in this thread.
pub spec fn sews_exactly(proposed: Layout, thread: Thread, after: Layout) -> Bool {
  every spot, _ in proposed.patches {
    if not proposed.sewn.has(spot) {
      is_won = is_agreed(proposed, spot, after.turned.has(spot))
      after.sewn.get(spot) == if is_won { thread } else { none }
    }
  }
}

// Whether each pose in a chain really forces the next.
pub spec fn is_chain(patches: Map<Spot, Patch>, chain: [Pose]) -> Bool {
  every i in 1..chain.size { clash(patches, chain[i - 1], opposite(chain[i])) }
}

pub spec fn is_sewn_as(layout: Layout, pose: Pose) -> Bool {
  layout.sewn.has(pose.spot) and has_pose(layout.turned, pose)
}

// Whether each step of a reason is true of this layout.
pub spec fn is_true_of(layout: Layout, reason: Reason) -> Bool {
  is_chain(layout.patches, reason.chain)
    and clash(layout.patches, reason.chain[reason.chain.size - 1], reason.obstacle)
    and (reason.obstacle == reason.chain[0] or is_sewn_as(layout, reason.obstacle))
}

// Whether one of the first `count` reasons is about the patch at `spot`.
spec fn has_reason(reasons: [Reason], count: Int, spot: Spot) -> Bool {
  any i in 0..min(count, reasons.size) { reasons[i].chain[0].spot == spot }
}

// Whether the reasons are for just the patches that weren't sewn `before`, each truly rules out the
// way that its patch doesn't lie, and none rests on a patch that's only sewn later.
pub spec fn explains(reasons: [Reason], before: Map<Spot, Thread>, layout: Layout) -> Bool {
  all_have_one = every spot, _ in layout.sewn {
    before.has(spot) or has_reason(reasons, reasons.size, spot)
  }

  all_have_one and every i, reason in reasons {
    supposed = reason.chain[0]
    is_true_of(layout, reason)
      and is_sewn_as(layout, opposite(supposed))
      and not before.has(supposed.spot)
      and (reason.obstacle == supposed
        or before.has(reason.obstacle.spot)
        or has_reason(reasons, i, reason.obstacle.spot))
  }
}

// How many patches are sewn in this thread.
pub spec fn sewn_in(layout: Layout, thread: Thread) -> Int {
  layout.sewn.entry_list().count(entry => entry.value == thread)
}

// Whether this thread's score has gone up by `points`, and the others are as they were.
pub spec fn scores_for(thread: Thread, points: Int, before: Layout, after: Layout) -> Bool {
  every each: Thread {
    sewn_in(after, each) == sewn_in(before, each) + if each == thread { points } else { 0 }
  }
}

// Gives each spot a number of its own, for proofs that count them.
pub spec fn spot_number(spot: Spot) -> Int { spot.row * patch.max_quilt_size + spot.column }
