// Why no place on a course is nearer to an edge than `Course.distance` says.
part of winds

import ../geometry { is_near_at }

// A move can't take more than its length off a distance.
proof fn drift_is_short(course: Course, move: Move, edge: Segment, along: Fraction, limit: Int) {
  require course.allows(move), is_near_after(move, course.start, edge, along, limit)
  claim edge.distance(course.start).units < limit + course.length.units

  prove move.length * move.length
    <= (course.length.units * move.whole) * (course.length.units * move.whole)

  geometry.triangle_inequality(
    step_after(move, course.start, edge, along.part),
    limit * move.whole,
    Step { east: move.east, north: move.north },
    course.length.units * move.whole,
  )
  prove is_near_at(edge, along, course.start, limit + course.length.units)
}

spec fn Axis.measure(self, step: Step) -> Int { @east * step.east + @north * step.north }

proof fn product_is_small(a: Int, b: Int, limit: Int) {
  require b.abs() <= limit
  claim a * b <= a.abs() * limit
}

// No move goes further along the axis than `Course.advance` says.
proof fn move_is_within_advance(course: Course, heading: Heading, move: Move, axis: Axis) {
  require course.heading == heading, course.allows(move)
  claim axis.measure(Step { east: move.east, north: move.north })
    <= course.advance(heading, axis) * move.whole

  slack = tolerance(heading) * move.length
  product_is_small(axis.east, move.east * whole_step - heading.east * move.length, slack)
  product_is_small(axis.north, move.north * whole_step - heading.north * move.length, slack)
  rate = axis.east * heading.east
    + axis.north * heading.north
    + tolerance(heading) * (axis.east.abs() + axis.north.abs())
  prove rate * move.length <= max(rate, 0) * course.length.units * move.whole
  prove max(rate, 0) * course.length.units <= course.advance(heading, axis) * whole_step
}

// A step is no shorter than the part of it that lies along an axis.
proof fn step_is_long(axis: Axis, step: Step, gap: Int, distance: Int, whole: Int) {
  require gap > 0, whole > 0, axis.measure(step) >= gap * whole
  require distance * distance * axis.dot(axis) <= gap * gap
  claim step.squared() >= (distance * whole) * (distance * whole)

  along = axis.measure(step)
  across = axis.east * step.north - axis.north * step.east
  prove along * along + across * across == axis.dot(axis) * step.squared()
  prove along * along >= gap * gap * (whole * whole)
  prove gap * gap * (whole * whole) >= distance * distance * axis.dot(axis) * (whole * whole)
}

proof fn mean_is_above_least(a: Int, b: Int, part: Int, whole: Int) {
  require 0 <= part <= whole
  claim a * (whole - part) + b * part >= min(a, b) * whole
}

proof fn gap_is_kept(
  course: Course,
  heading: Heading,
  edge: Segment,
  axis: Axis,
  move: Move,
  along: Fraction,
) {
  require course.heading == heading, course.allows(move)

  spec distance = course.gap(heading, edge, axis).units
  claim not is_near_after(move, course.start, edge, along, distance)

  first = axis.dot(axis_between(course.start, edge.from))
  second = axis.dot(axis_between(course.start, edge.to))
  gap = min(first, second) - course.advance(heading, axis)
  part = along.part
  if gap > 0 and 0 <= part <= move.whole {
    step = step_after(move, course.start, edge, along.part)
    move_is_within_advance(course, heading, move, axis)
    mean_is_above_least(first, second, part, move.whole)
    step_is_long(axis, step, gap, distance, move.whole)
  }
}

proof fn gap_is_clear(course: Course, heading: Heading, edge: Segment, axis: Axis) {
  require course.heading == heading
  claim not course.comes_within(edge, course.gap(heading, edge, axis).units)

  distance = course.gap(heading, edge, axis).units
  prove every move: Move {
    every along: Fraction {
      not (course.allows(move) and is_near_after(move, course.start, edge, along, distance))
    }
  } by {
    if course.allows(move) { gap_is_kept(course, heading, edge, axis, move, along) }
  }
}

proof fn rest_is_clear(course: Course, edge: Segment, limit: Int) {
  require limit == max(edge.distance(course.start).units - course.length.units, 0)
  claim not course.comes_within(edge, limit)

  prove every move: Move {
    every along: Fraction {
      not (course.allows(move) and is_near_after(move, course.start, edge, along, limit))
    }
  } by {
    if course.allows(move) and is_near_after(move, course.start, edge, along, limit) {
      drift_is_short(course, move, edge, along, limit)
    }
  }
}

// The wind may drop altogether.
proof fn calm_is_on_course(course: Course, edge: Segment, along: Fraction, limit: Int) {
  require is_near_at(edge, along, course.start, limit)
  claim course.comes_within(edge, limit)

  still = Move { east: 0, north: 0, length: 0, whole: along.whole }
  prove course.allows(still) and is_near_after(still, course.start, edge, along, limit)
}

proof fn calm_is_clear(course: Course, edge: Segment, limit: Int) {
  require not course.comes_within(edge, limit)
  claim not geometry.is_near(edge, course.start, limit)

  prove every along: Fraction { not is_near_at(edge, along, course.start, limit) } by {
    if is_near_at(edge, along, course.start, limit) {
      calm_is_on_course(course, edge, along, limit)
    }
  }
}

spec fn Axis.step(self) -> Step { Step { east: @east, north: @north } }

pub proof fn drift_bounds_distance(course: Course, edge: Segment, limit: Int) {
  require limit > 0

  spec is_in_reach = geometry.is_near(edge, course.start, limit + course.length.units)
  claim if course.distance(edge).units < limit { is_in_reach }
  claim if course.heading is none and is_in_reach { course.distance(edge).units < limit }

  prove is_in_reach == (edge.distance(course.start).units < limit + course.length.units)
}
