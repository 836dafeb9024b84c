// Why the search in layout.stet is right, both when it finds a reason and when it finds none.
part of layout

// ## A reason rules its pose out

proof fn chain_is_followed(patches: Map<Spot, Patch>, chain: [Pose], way: Arrangement, i: Int) {
  require is_chain(patches, chain), 0 <= i < chain.size
  require has_no_match(patches, way), has_pose(way, chain[0])
  claim has_pose(way, chain[i])

  if i > 0 { chain_is_followed(patches, chain, way, i - 1) }
}

proof fn reason_rules_out(layout: Layout, reason: Reason) {
  require is_true_of(layout, reason)
  claim every way: Arrangement {
    if is_valid(layout, way) { not has_pose(way, reason.chain[0]) }
  }

  prove every way: Arrangement {
    if is_valid(layout, way) and has_pose(way, reason.chain[0]) { false }
  } by {
    chain_is_followed(layout.patches, reason.chain, way, reason.chain.size - 1)
  }
}

// ## A search that finds no reason has found an arrangement

// Whether `chain` leads from `start` to `pose` through loose patches.
spec fn leads_to(layout: Layout, chain: [Pose], start: Pose, pose: Pose) -> Bool {
  chain.size > 0
    and chain[0] == start
    and chain[chain.size - 1] == pose
    and is_chain(layout.patches, chain)
    and every i in 0..chain.size { not layout.sewn.has(chain[i].spot) }
}

// Whether the search has dealt with a pose that would clash with one that's forced.
spec fn is_avoided(layout: Layout, forced: Map<Pose, List<Pose>>, rival: Pose) -> Bool {
  if layout.sewn.has(rival.spot) {
    not has_pose(layout.turned, rival)
  } else {
    forced.has(opposite(rival))
  }
}

spec fn is_settled(layout: Layout, forced: Map<Pose, List<Pose>>, pose: Pose) -> Bool {
  every rival: Pose {
    if clash(layout.patches, pose, rival) { is_avoided(layout, forced, rival) }
  }
}

// If the search forced a patch both ways, it would have followed that patch's chain backward, and
// forced the opposite of the start.
proof fn opposite_is_not_forced(
  layout: Layout,
  forced: Map<Pose, List<Pose>>,
  chain: [Pose],
  i: Int,
) {
  require every pose, _ in forced { is_settled(layout, forced, pose) }
  require 0 <= i < chain.size, leads_to(layout, chain, chain[0], chain[chain.size - 1])
  require not forced.has(opposite(chain[0]))
  claim not forced.has(opposite(chain[i]))

  if i > 0 { opposite_is_not_forced(layout, forced, chain, i - 1) }
}

proof fn forced_poses_agree(layout: Layout, forced: Map<Pose, List<Pose>>, start: Pose) {
  require every pose, _ in forced { is_settled(layout, forced, pose) }
  require every pose, chain in forced { leads_to(layout, chain, start, pose) }
  require not forced.has(opposite(start))
  claim every pose, _ in forced {
    not forced.has(opposite(pose)) and not layout.sewn.has(pose.spot)
  }

  prove every pose, chain in forced { not forced.has(opposite(pose)) } by {
    opposite_is_not_forced(layout, forced, chain, chain.size - 1)
  }
}

proof fn forced_poses_fit(
  layout: Layout,
  forced: Map<Pose, List<Pose>>,
  start: Pose,
  way: Arrangement,
) {
  require has_no_match_away_from(layout, start.spot), forced.has(start)
  require every pose, _ in forced { is_settled(layout, forced, pose) }
  require every pose, _ in forced { has_pose(way, pose) and not layout.sewn.has(pose.spot) }
  require every pose: Pose {
    if has_pose(way, pose) { forced.has(pose) or has_pose(layout.turned, pose) }
  }

  claim is_valid(layout, way)

  prove every spot, _ in layout.sewn { way.has(spot) == layout.turned.has(spot) } by {
    prove not forced.has(Pose { spot, lie: :upright })
      and not forced.has(Pose { spot, lie: :turned })
  }
}

// ## The search ends, since it visits no pose twice

const pose_count = 2 * max_spot_count

spec fn pose_number(pose: Pose) -> Int { 2 * rules.spot_number(pose.spot) + Int(pose.lie) }

proof fn poses_are_few(forced: Map<Pose, List<Pose>>) {
  claim forced.size <= pose_count

  pigeonhole_in_range(forced.keys(), pose_number, 0, pose_count)
}
