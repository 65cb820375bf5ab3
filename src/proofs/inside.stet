// Why `surrounds` tells the inside of an outline from the outside.
part of geometry

// At the spot that's level with the point, the cross product says how far east the wall is.
proof fn east_means_side(wall: Segment, along: Fraction, point: Point) {
  require is_east_at(wall, along, point)
  claim if wall.from.y < wall.to.y { cross(wall.from, wall.to, point) > 0 }
  claim if wall.from.y > wall.to.y { cross(wall.from, wall.to, point) < 0 }

  Fraction { part, whole } = along
  east = wall.from.x.units * (whole - part) + wall.to.x.units * part - point.x.units * whole
  prove cross(wall.from, wall.to, point) * whole == east * (wall.to.y.units - wall.from.y.units)
}

proof fn side_gives_crossing(wall: Segment, point: Point) {
  spec side = cross(wall.from, wall.to, point)
  claim if wall.from.y <= point.y < wall.to.y { crossing(wall, point) == Int(side > 0) }
  claim if wall.to.y <= point.y < wall.from.y { crossing(wall, point) == -Int(side < 0) }

  part = point.y.units - wall.from.y.units
  whole = wall.to.y.units - wall.from.y.units
  if wall.from.y <= point.y < wall.to.y and side > 0 {
    prove is_east_at(wall, Fraction { part, whole }, point)
  } else if wall.to.y <= point.y < wall.from.y and side < 0 {
    prove is_east_at(wall, Fraction { part: -part, whole: -whole }, point)
  } else if (wall.from.y <= point.y) != (wall.to.y <= point.y) {
    prove every along: Fraction { not is_east_at(wall, along, point) } by {
      if is_east_at(wall, along, point) { east_means_side(wall, along, point) }
    }
  }
}

// As a walker goes from one end of `walk` to the other, the ray to their east sweeps over some
// corners. This is 1 if it sweeps over `corner` going north, -1 going south, or else 0.
spec fn sweep(walk: Segment, corner: Point) -> Int {
  side = cross(walk.from, walk.to, corner)
  if walk.from.y < corner.y <= walk.to.y and side < 0 { return 1 }
  if walk.to.y < corner.y <= walk.from.y and side > 0 { return -1 }
  0
}

// Two segments meet if each has its ends on both sides of the other.
proof fn straddling_meet(wall: Segment, walk: Segment) {
  spec start = cross(wall.from, wall.to, walk.from)
  spec end = cross(wall.from, wall.to, walk.to)
  spec first = cross(walk.from, walk.to, wall.from)
  spec second = cross(walk.from, walk.to, wall.to)
  claim if start != end
      and min(start, end) <= 0 <= max(start, end)
      and min(first, second) <= 0 <= max(first, second) {
    meets(wall, walk)
  }

  prove start - end == second - first
  prove wall.from.x.units * second - wall.to.x.units * first
    == walk.to.x.units * start - walk.from.x.units * end
  prove wall.from.y.units * second - wall.to.y.units * first
    == walk.to.y.units * start - walk.from.y.units * end
  if end <= 0 <= start and first <= 0 <= second and start != end {
    whole = start - end
    prove meets_at(wall, Fraction { part: -first, whole }, walk, Fraction { part: start, whole })
  } else if start <= 0 <= end and second <= 0 <= first and start != end {
    whole = end - start
    prove meets_at(wall, Fraction { part: first, whole }, walk, Fraction { part: -start, whole })
  }
}

// A wall that the walk doesn't meet only gains or loses its crossing when the ray sweeps over one
// of its corners.
proof fn walk_past_wall(wall: Segment, walk: Segment) {
  require not meets(wall, walk)
  claim wall.winding(walk.from) - wall.winding(walk.to)
    == sweep(walk, wall.to) - sweep(walk, wall.from)

  straddling_meet(wall, walk)

  // These tie the side that each end is on to how far north it is.
  start = cross(wall.from, wall.to, walk.from)
  end = cross(wall.from, wall.to, walk.to)
  first = cross(walk.from, walk.to, wall.from)
  second = cross(walk.from, walk.to, wall.to)
  (p, q, u, v) = (walk.from.y.units, walk.to.y.units, wall.from.y.units, wall.to.y.units)
  prove start - end == second - first
  prove (u - p) * second - (v - p) * first == (q - p) * start
  prove (u - q) * second - (v - q) * first == (q - p) * end
  prove (u - v) * second == (q - v) * start - (p - v) * end
  prove (u - v) * first == (q - u) * start - (p - u) * end
}

// Each corner ends one wall and starts the next, so the changes cancel.
proof fn walk_past_walls(corners: [Point], walk: Segment, count: Int) {
  require 0 <= count <= corners.size, corners.size > 0
  require every wall in walls_of(corners) { not meets(wall, walk) }
  decreases count

  spec walls = walls_of(corners)[..count]
  claim walls.sum(wall => crossing(wall, walk.from)) - walls.sum(wall => crossing(wall, walk.to))
    == sweep(walk, corners[if count < corners.size { count } else { 0 }]) - sweep(walk, corners[0])

  if count > 0 {
    walk_past_walls(corners, walk, count - 1)
    walk_past_wall(walls_of(corners)[count - 1], walk)
  }
}
