// The quilt, and the one way to change it. Other modules can't write its layout.
import ./layout { Layout, Reason, Thread }
import ./patch { Patch, Pose, Spot }

pub type Quilt { pub readonly layout: Layout = Layout {} }

pub fn Quilt.new() -> Quilt { Quilt {} }

// Why a patch can lie neither way.
pub data Refusal { if_upright: Reason, if_turned: Reason }

// Adds a patch, and sews down every patch that's left with only one way to lie. Returns why each of
// those can't lie the other way, in an order in which no reason relies on a later one.
pub fn Quilt.place(edit self, spot: Spot, patch: Patch, thread: Thread) -> List<Reason> {
  require not @layout.patches.has(spot)

  var layout = with_patch(@layout, spot, patch)
  reasons = sew_forced(edit layout, thread)
  @layout = layout
  reasons
}

// Whether `place` would take this patch.
pub fn Quilt.accepts(self, spot: Spot, patch: Patch) -> Bool {
  if @layout.patches.has(spot) { return false }
  _ = with_patch(@layout, spot, patch) catch _ { return false }
  true
}

// Adds a loose patch, upright if it can be, and turns the others as needed to make room for it.
fn with_patch(take layout: Layout, spot: Spot, patch: Patch) -> Layout fails Refusal {
  layout.patches[spot] = patch
  layout.turned = match layout.suppose(Pose { spot, lie: :upright }) {
    :possible(turned) => turned
    :impossible(if_upright) => match layout.suppose(Pose { spot, lie: :turned }) {
      :possible(turned) => turned
      :impossible(if_turned) => fail Refusal { if_upright, if_turned }
    }
  }

  layout
}

// Sewing a patch shortens the reasons for its neighbors, so taking the simplest each time tells the
// story as a row of dominoes.
fn sew_forced(edit layout: Layout, thread: Thread) -> List<Reason> {
  var reasons = List<Reason>()
  while shortest_reason(layout) is some(reason) {
    layout.sewn[reason.supposed().spot] = thread
    reasons.push(reason)
  }

  reasons
}

// Of the loose patches that can't be flipped, returns the reason for the one that's simplest to
// explain.
fn shortest_reason(layout: Layout) -> Reason? {
  var shortest: Reason? = none
  for spot, _ in layout.patches {
    if layout.sewn.has(spot) { continue }
    :impossible(reason) = layout.suppose(layout.pose_at(spot).flipped()) else continue
    if reason.chain.size == 1 { return reason }
    if shortest is some(best) and best.chain.size <= reason.chain.size { continue }
    shortest = reason
  }

  shortest
}
