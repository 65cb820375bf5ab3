// Why a circle whose center keeps clear is clear all over.
part of checking

import ../geometry { Fraction, is_near, is_near_at, meets, meets_at }
import ../safety { keeps_clear }
import ../site { Separation }

// The step from `point` to a spot of the segment, scaled by `along.whole`.
spec fn step_to(segment: Segment, along: Fraction, point: Point) -> Step {
  Fraction { part, whole } = along
  Step {
    east: (segment.from.x.units - point.x.units) * whole
      + (segment.to.x.units - segment.from.x.units) * part,
    north: (segment.from.y.units - point.y.units) * whole
      + (segment.to.y.units - segment.from.y.units) * part,
  }
}

// The step from the circle's center to `spot`, scaled by `scale`.
spec fn step_out(circle: Circle, spot: Point, scale: Int) -> Step {
  Step {
    east: (spot.x.units - circle.center.x.units) * scale,
    north: (spot.y.units - circle.center.y.units) * scale,
  }
}

proof fn step_out_is_short(circle: Circle, spot: Point, part: Int, whole: Int) {
  require circle.covers(spot), 0 <= part <= whole
  claim step_out(circle, spot, part).squared()
    <= (circle.radius.units * whole) * (circle.radius.units * whole)
}

proof fn near_spot_is_near_center(
  circle: Circle,
  spot: Point,
  edge: Segment,
  along: Fraction,
  gap: Int,
) {
  require circle.covers(spot), is_near_at(edge, along, spot, gap)
  claim is_near_at(edge, along, circle.center, circle.radius.units + gap)

  geometry.triangle_inequality(
    step_to(edge, along, spot),
    gap * along.whole,
    step_out(circle, spot, along.whole),
    circle.radius.units * along.whole,
  )
}

proof fn meeting_is_near_center(
  circle: Circle,
  spot: Point,
  edge: Segment,
  along: Fraction,
  out: Fraction,
  gap: Int,
) {
  require circle.covers(spot), gap > 0
  require meets_at(edge, along, Segment { from: circle.center, to: spot }, out)
  claim is_near_at(edge, along, circle.center, circle.radius.units + gap)

  step_out_is_short(circle, spot, out.part, along.whole)
}

proof fn edge_is_clear(circle: Circle, spot: Point, edge: Segment, gap: Int) {
  require circle.covers(spot), gap > 0, not is_near(edge, circle.center, circle.radius.units + gap)

  spec walk = Segment { from: circle.center, to: spot }
  claim not is_near(edge, spot, gap)
  claim not meets(edge, walk)

  prove every along: Fraction { not is_near_at(edge, along, spot, gap) } by {
    if is_near_at(edge, along, spot, gap) {
      near_spot_is_near_center(circle, spot, edge, along, gap)
    }
  }

  prove every along: Fraction {
    every out: Fraction { not meets_at(edge, along, walk, out) }
  } by {
    if meets_at(edge, along, walk, out) {
      meeting_is_near_center(circle, spot, edge, along, out, gap)
    }
  }
}

proof fn whole_circle_is_clear(
  circle: Circle,
  feature: Feature,
  separation: Separation,
  spot: Point,
) {
  require circle.covers(spot), keeps_clear(circle, feature, separation)

  spec walk = Segment { from: circle.center, to: spot }
  claim not feature.comes_within(separation.units, spot)
  claim not feature.is_in_the_way(walk) and not feature.is_area_around(spot)

  prove every i in 0..feature.edge_count() {
    edge = geometry.edge_from(feature.points, i)
    not is_near(edge, spot, separation.units) and not meets(edge, walk)
  } by {
    edge_is_clear(circle, spot, geometry.edge_from(feature.points, i), separation.units)
  }

  if feature.has_outline() { geometry.only_edges_divide(feature.points, walk) }
}
