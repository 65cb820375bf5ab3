// Why a circle whose course keeps clear is clear all over, wherever the wind carries it.
part of checking

import ../winds { Course }

spec fn times(step: Step, factor: Int) -> Step {
  Step { east: step.east * factor, north: step.north * factor }
}

proof fn scaled_step(step: Step, limit: Int, part: Int, whole: Int) {
  require step.squared() <= limit * limit, 0 <= part <= whole
  claim times(step, part).squared() <= (limit * whole) * (limit * whole)
  claim if whole > 0 and step.squared() < limit * limit {
    times(step, part).squared() < (limit * whole) * (limit * whole)
  }

  prove times(step, part).squared() == step.squared() * (part * part)
}

// The move that the wind makes if it drops to this fraction of its speed.
spec fn weakened(move: Move, share: Fraction) -> Move {
  Move {
    east: move.east * share.part,
    north: move.north * share.part,
    length: move.length * share.part,
    whole: move.whole * share.whole,
  }
}

proof fn scaled_error(a: Int, b: Int, length: Int, tolerance: Int, factor: Int) {
  require factor >= 0, (a * fallout.whole_step - b * length).abs() <= tolerance * length
  claim ((a * factor) * fallout.whole_step - b * (length * factor)).abs()
    <= tolerance * (length * factor)
}

proof fn wind_may_drop(course: Course, move: Move, share: Fraction) {
  require course.allows(move), share.whole > 0, 0 <= share.part <= share.whole
  claim course.allows(weakened(move, share))

  scaled_step(Step { east: move.east, north: move.north }, move.length, share.part, share.part)
  prove move.length * share.part <= course.length.units * move.whole * share.whole
  if course.heading is some(heading) {
    scaled_error(move.east, heading.east, move.length, winds.tolerance(heading), share.part)
    scaled_error(move.north, heading.north, move.length, winds.tolerance(heading), share.part)
  }
}

// The step to a spot of the edge from the place that's `out` of the way from the center to `spot`.
spec fn step_from_walk(
  circle: Circle,
  spot: Point,
  out: Int,
  edge: Segment,
  along: Fraction,
) -> Step {
  to_edge = step_to(edge, along, circle.center)
  walked = step_out(circle, spot, out)
  Step { east: to_edge.east - walked.east, north: to_edge.north - walked.north }
}

// Each place on the way from the calm center to a covered spot is covered too, in a weaker wind.
proof fn near_walk_is_near_course(
  circle: Circle,
  course: Course,
  move: Move,
  spot: Point,
  out: Int,
  edge: Segment,
  along: Fraction,
  gap: Int,
) {
  spec step = step_from_walk(circle, spot, out, edge, along)

  require course.start == circle.center, course.allows(move), covers_after(circle, move, spot)
  require along.whole > 0, 0 <= along.part <= along.whole, 0 <= out <= along.whole
  require gap > 0, step.squared() < (gap * along.whole) * (gap * along.whole)

  claim course.comes_within(edge, circle.radius.units + gap)

  share = Fraction { part: out, whole: along.whole }
  weaker = weakened(move, share)
  wind_may_drop(course, move, share)
  rest = step_from_moved(circle, move, spot)
  scaled_step(step, gap * along.whole, move.whole, move.whole)
  scaled_step(rest, circle.radius.units * move.whole, out, along.whole)
  same_spot = Fraction { part: along.part * move.whole, whole: weaker.whole }
  two_steps_are_short(
    times(step, move.whole),
    gap * along.whole * move.whole,
    times(rest, out),
    circle.radius.units * move.whole * along.whole,
    winds.step_after(weaker, course.start, edge, same_spot.part),
    (circle.radius.units + gap) * weaker.whole,
  )
}

proof fn two_steps_are_short(a: Step, a_limit: Int, b: Step, b_limit: Int, both: Step, limit: Int) {
  require a_limit >= 0,
    a.squared() < a_limit * a_limit,
    b_limit >= 0,
    b.squared() <= b_limit * b_limit
  require both.east == a.east + b.east, both.north == a.north + b.north, limit == a_limit + b_limit
  claim both.squared() < limit * limit

  geometry.triangle_inequality(a, a_limit, b, b_limit)
}

proof fn edge_is_clear_after(
  circle: Circle,
  course: Course,
  move: Move,
  spot: Point,
  edge: Segment,
  gap: Int,
) {
  require course.start == circle.center, course.allows(move), covers_after(circle, move, spot)
  require gap > 0, not course.comes_within(edge, circle.radius.units + gap)

  spec walk = Segment { from: circle.center, to: spot }
  claim not is_near(edge, spot, gap)
  claim not meets(edge, walk)

  prove every along: Fraction { not is_near_at(edge, along, spot, gap) } by {
    if is_near_at(edge, along, spot, gap) {
      // The spot is the end of the walk.
      prove step_from_walk(circle, spot, along.whole, edge, along) == step_to(edge, along, spot)
      near_walk_is_near_course(circle, course, move, spot, along.whole, edge, along, gap)
    }
  }

  prove every along: Fraction {
    every out: Fraction { not meets_at(edge, along, walk, out) }
  } by {
    if meets_at(edge, along, walk, out) {
      // Where they meet, the walk is no distance from the edge.
      prove step_from_walk(circle, spot, out.part, edge, along) == Step { east: 0, north: 0 }
      near_walk_is_near_course(circle, course, move, spot, out.part, edge, along, gap)
    }
  }
}

proof fn moved_circle_is_clear(
  circle: Circle,
  course: Course,
  move: Move,
  feature: Feature,
  separation: Separation,
  spot: Point,
) {
  require course.start == circle.center, course.allows(move), covers_after(circle, move, spot)
  require not feature.is_area_around(circle.center)
  require not feature.is_near_course(circle.radius.units + separation.units, course)
  claim not feature.comes_within(separation.units, spot)
  claim not feature.is_area_around(spot)

  walk = Segment { from: circle.center, to: spot }
  prove every i in 0..feature.edge_count() {
    edge = geometry.edge_from(feature.points, i)
    not is_near(edge, spot, separation.units) and not meets(edge, walk)
  } by {
    edge = geometry.edge_from(feature.points, i)
    gap = course.distance(edge).units - circle.radius.units
    edge_is_clear_after(circle, course, move, spot, edge, gap)
    prove edge.distance(spot).units >= gap
  }

  if feature.has_outline() { geometry.only_edges_divide(feature.points, walk) }
}
