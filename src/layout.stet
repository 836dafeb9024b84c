// Patches as they lie on the quilt, and the search for what follows from one of them lying a
// certain way. Each pair of touching edges rules out some pairs of poses, so this is 2-SAT, and
// following implications settles it without any backtracking.
import ./patch { Lie, Patch, Pose, Side, Spot }

// A player's thread, numbered by their seat.
pub type Thread = Size

// A way for all the patches to lie, given by the spots of those that are turned.
pub type Arrangement = Set<Spot>

pub data Layout {
  patches: Map<Spot, Patch> = Map(),
  turned: Arrangement = Set(),
  sewn: Map<Spot, Thread> = Map(),  // A patch that isn't here is loose.
}

// Why the first pose in `chain` is impossible. Each pose forces the next, because the next patch
// would match it if it lay the other way. The last pose matches `obstacle`, which is either how a
// patch is sewn, or the first pose again.
pub data Reason { chain: List<Pose>, obstacle: Pose } where not chain.is_empty()

// The pose that this reason rules out.
pub fn Reason.supposed(self) -> Pose { @chain[0] }

pub type Verdict = possible(Arrangement) | impossible(Reason)

pub fn Layout.pose_at(self, spot: Spot) -> Pose {
  Pose { spot, lie: if @turned.has(spot) { :turned } else { :upright } }
}

// Returns a valid arrangement with a loose patch in the pose `start`, or the shortest reason why
// there's none. Only that patch's edges may match as the layout lies now.
pub fn Layout.suppose(self, start: Pose) -> Verdict {
  // Each pose that `start` forces, with the chain that leads to it.
  var forced = Map<Pose, List<Pose>>(), queue: List<Pose> = [start], done = 0
  forced[start] = [start]
  while done < queue.size {
    pose = queue[done]
    chain = forced.get(pose) else panic("a queued pose has a chain")
    for rival in @rivals_of(pose) {
      if rival == start or (@sewn.has(rival.spot) and rival == @pose_at(rival.spot)) {
        return :impossible(Reason { chain, obstacle: rival })
      }

      next = rival.flipped()
      if not @sewn.has(next.spot) and not forced.has(next) {
        forced[next] = chain + [next]
        queue.push(next)
      }
    }

    done += 1
  }

  // No other patch can match one of these, or it would have been forced too. So the others stay.
  :possible(rearranged(@turned, queue))
}

// Returns the poses of neighbors that would put the same color against one of this pose's edges.
fn Layout.rivals_of(self, pose: Pose) -> List<Pose> {
  var rivals = List<Pose>()
  own = @patches.get(pose.spot) else return rivals
  for side in Side.all {
    spot = pose.spot.neighbor(side) else continue
    other = @patches.get(spot) else continue
    for lie in Lie.all {
      if other.color_at(side.opposite(), lie) == own.color_at(side, pose.lie) {
        rivals.push(Pose { spot, lie })
      }
    }
  }

  rivals
}

fn rearranged(take turned: Arrangement, poses: [Pose]) -> Arrangement {
  for pose in poses {
    if pose.lie is :turned { turned.add(pose.spot) } else { turned.swap_remove(pose.spot) }
  }

  turned
}
