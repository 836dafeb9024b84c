// Patches as they lie on the quilt, and the search for what follows from one of them lying a
// certain way. Each pair of touching edges rules out some pairs of poses, so this is 2-SAT, and
// following implications settles it without any backtracking.
part proofs/layout

import ./patch { Lie, Patch, Pose, Side, Spot, max_spot_count }
import ./rules {
  clash, has_no_match, has_no_match_away_from, has_pose, is_chain, is_true_of, is_valid, opposite,
}

// A player's thread, numbered by their seat.
pub type Thread = Size

// A way for all the patches to lie, given by the spots of those that are turned.
pub type Arrangement = Set<Spot>

pub data Layout {
  patches: Map<Spot, Patch> = Map(),
  turned: Arrangement = Set(),
  sewn: Map<Spot, Thread> = Map(),  // A patch that isn't here is loose.
}

// Why the first pose in `chain` is impossible. Each pose forces the next, because the next patch
// would match it if it lay the other way. The last pose matches `obstacle`, which is either how a
// patch is sewn, or the first pose again.
pub data Reason { chain: List<Pose>, obstacle: Pose } where not chain.is_empty()

// The pose that this reason rules out.
pub fn Reason.supposed(self) -> Pose { @chain[0] }

pub type Verdict = possible(Arrangement) | impossible(Reason)

pub fn Layout.pose_at(self, spot: Spot) -> Pose {
  Pose { spot, lie: if @turned.has(spot) { :turned } else { :upright } }
}

// Returns a valid arrangement with a loose patch in the pose `start`, or the shortest reason why
// there's none. Only that patch's edges may match as the layout lies now.
pub fn Layout.suppose(self, start: Pose) -> Verdict {
  proved require not @sewn.has(start.spot), has_no_match_away_from(self, start.spot)
  claim if result is :possible(way) { is_valid(self, way) and has_pose(way, start) }
  claim if result is :impossible(reason) { reason.chain[0] == start and is_true_of(self, reason) }
  claim if result is :impossible(_) {
    every way: Arrangement { not (is_valid(self, way) and has_pose(way, start)) }
  }

  claim never panics
  claim terminates

  // Each pose that `start` forces, with the chain that leads to it.
  var forced = Map<Pose, List<Pose>>(), queue: List<Pose> = [start], done = 0
  forced[start] = [start]
  while done < queue.size {
    invariant 0 <= done <= queue.size and forced.has(start) and not forced.has(opposite(start))
    invariant every each: Pose { forced.has(each) == queue.has(each) }
    invariant every each, path in forced { leads_to(self, path, start, each) }
    invariant every i in 0..done { is_settled(self, forced, queue[i]) }
    invariant queue.size == forced.size
    decreases pose_count - done

    proof poses_are_few(forced)
    pose = queue[done]
    chain = forced.get(pose) else panic("a queued pose has a chain")
    rivals = @rivals_of(pose)
    for at, rival in rivals {
      invariant done < queue.size and queue[done] == pose
      invariant forced.has(start) and not forced.has(opposite(start))
      invariant every each: Pose { forced.has(each) == queue.has(each) }
      invariant every each, path in forced { leads_to(self, path, start, each) }
      invariant every i in 0..done { is_settled(self, forced, queue[i]) }
      invariant queue.size == forced.size
      invariant every i in 0..at { is_avoided(self, forced, rivals[i]) }

      if rival == start or (@sewn.has(rival.spot) and rival == @pose_at(rival.spot)) {
        reason = Reason { chain, obstacle: rival }
        proof reason_rules_out(self, reason)
        return :impossible(reason)
      }

      next = rival.flipped()
      if not @sewn.has(next.spot) and not forced.has(next) {
        forced[next] = chain + [next]
        queue.push(next)
      }
    }

    done += 1
  }

  // No other patch can match one of these, or it would have been forced too. So the others stay.
  proof forced_poses_agree(self, forced, start)
  way = rearranged(@turned, queue)
  proof forced_poses_fit(self, forced, start, way)
  :possible(way)
}

// Returns the poses of neighbors that would put the same color against one of this pose's edges.
fn Layout.rivals_of(self, pose: Pose) -> List<Pose> {
  claim every other: Pose { result.has(other) == clash(@patches, pose, other) }

  var rivals = List<Pose>()
  own = @patches.get(pose.spot) else return rivals
  for side in Side.all {
    spot = pose.spot.neighbor(side) else continue
    other = @patches.get(spot) else continue
    for lie in Lie.all {
      if other.color_at(side.opposite(), lie) == own.color_at(side, pose.lie) {
        rivals.push(Pose { spot, lie })
      }
    }
  }

  rivals
}

fn rearranged(take turned: Arrangement, poses: [Pose]) -> Arrangement {
  proved require every pose in poses { not poses.has(opposite(pose)) }
  claim every pose in poses { has_pose(result, pose) }
  claim every pose: Pose {
    if has_pose(result, pose) { poses.has(pose) or has_pose(old turned, pose) }
  }

  for pose in poses {
    if pose.lie is :turned { turned.add(pose.spot) } else { turned.swap_remove(pose.spot) }
  }

  turned
}
