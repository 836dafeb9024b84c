// Puts reasons into words.
import ./layout { Layout, Reason }
import ./patch { Color, Pose, Side }
import ./quilt { Refusal }
import ./rules { clash, is_true_of }

// Tells what a new patch did to the others, a line at a time.
pub fn tell_effects(before: Layout, after: Layout, reasons: [Reason]) -> List<Text> {
  proved require every reason in reasons { is_true_of(after, reason) }
  claim never panics

  var lines = List<Text>()
  moved = before.patches.keys().filter(spot => before.pose_at(spot) != after.pose_at(spot))
  if not moved.is_empty() {
    spots = moved.sorted_by(spot => (spot.row, spot.column)).map(spot => "{spot}")
    lines.push("  Turned around to make room: {spots.join(", ")}.")
  }

  for reason in reasons {
    sewn = reason.supposed().flipped()
    lines.push("  {sewn.spot} is sewn {sewn.lie.name}. {tell_reason(after, reason)}")
  }

  lines
}

// The layout has to include the patch that was refused.
pub fn tell_refusal(layout: Layout, refusal: Refusal) -> Text {
  proved require is_true_of(layout, refusal.if_upright), is_true_of(layout, refusal.if_turned)
  claim never panics

  [
    "That patch can't lie either way at {refusal.if_upright.supposed().spot}. Try another move.",
    "  {tell_reason(layout, refusal.if_upright)}",
    "  {tell_reason(layout, refusal.if_turned)}",
  ].join("\n")
}

// A reason with one step takes one line, and a longer one has a line for each step.
fn tell_reason(layout: Layout, reason: Reason) -> Text {
  proved require is_true_of(layout, reason)
  claim never panics

  chain = reason.chain
  opening = "If {reason.supposed().lie.name}"
  if chain.size == 1 { return "{opening}, it {tell_dead_end(layout, reason)}" }

  var text = "{opening}:"
  for i in 1..chain.size {
    (cause, effect) = (chain[i - 1], chain[i])
    text.add(
      "\n    {cause.spot} would show {matching_color(layout, cause, effect.flipped()).name} to "
    )
    text.add("{effect.spot}, so {effect.spot} would have to be {effect.lie.name}.")
  }

  "{text}\n    {chain[chain.size - 1].spot} {tell_dead_end(layout, reason)}"
}

fn tell_dead_end(layout: Layout, reason: Reason) -> Text {
  proved require is_true_of(layout, reason)
  claim never panics

  obstacle = reason.obstacle
  color = matching_color(layout, reason.chain[reason.chain.size - 1], obstacle).name
  if obstacle == reason.supposed() {
    "would match the {color} edge of {obstacle.spot} itself."
  } else {
    "would match the {color} edge of sewn {obstacle.spot}."
  }
}

// The color that two neighbors would both show where they touch.
fn matching_color(layout: Layout, pose: Pose, rival: Pose) -> Color {
  proved require clash(layout.patches, pose, rival)
  claim never panics

  side = Side.all.first_where(side => pose.spot.neighbor(side) == rival.spot)
    else panic("each step of a reason is to a neighbor")
  shown = layout.patches.get(pose.spot) else panic("a reason only names patches on the quilt")
  shown.color_at(side, pose.lie)
}
