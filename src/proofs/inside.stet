// Why `surrounds` tells the inside of an outline from the outside.
part of geometry

proof fn side_gives_crossing(wall: Segment, point: Point) {
  spec side = cross(wall.from, wall.to, point)
  claim if wall.from.y <= point.y < wall.to.y { crossing(wall, point) == Int(side > 0) }
  claim if wall.to.y <= point.y < wall.from.y { crossing(wall, point) == -Int(side < 0) }

  part = point.y.units - wall.from.y.units
  whole = wall.to.y.units - wall.from.y.units

  // The spot to the east is the one that's level with the point.
  if wall.from.y <= point.y < wall.to.y and side > 0 {
    prove is_east_at(wall, Fraction { part, whole }, point)
  } else if wall.to.y <= point.y < wall.from.y and side < 0 {
    prove is_east_at(wall, Fraction { part: -part, whole: -whole }, point)
  }
}

// As a walker goes from one end of `walk` to the other, the ray to their east sweeps over some
// corners. This is 1 if it sweeps over `corner` going north, -1 going south, or else 0.
spec fn sweep(walk: Segment, corner: Point) -> Int {
  side = cross(walk.from, walk.to, corner)
  if walk.from.y < corner.y <= walk.to.y and side < 0 { return 1 }
  if walk.to.y < corner.y <= walk.from.y and side > 0 { return -1 }
  0
}

// Two segments meet if each has its ends on both sides of the other.
proof fn straddling_meet(wall: Segment, walk: Segment) {
  spec start = cross(wall.from, wall.to, walk.from)
  spec end = cross(wall.from, wall.to, walk.to)
  spec first = cross(walk.from, walk.to, wall.from)
  spec second = cross(walk.from, walk.to, wall.to)
  claim if start != end
      and min(start, end) <= 0 <= max(start, end)
      and min(first, second) <= 0 <= max(first, second) {
    meets(wall, walk)
  }

  // The four cross products say how far along each segment they meet.
  if end <= 0 <= start and first <= 0 <= second and start != end {
    whole = start - end
    prove meets_at(wall, Fraction { part: -first, whole }, walk, Fraction { part: start, whole })
  } else if start <= 0 <= end and second <= 0 <= first and start != end {
    whole = end - start
    prove meets_at(wall, Fraction { part: first, whole }, walk, Fraction { part: -start, whole })
  }
}

// A wall that the walk doesn't meet only gains or loses its crossing when the ray sweeps over one
// of its corners.
proof fn walk_past_wall(wall: Segment, walk: Segment) {
  require not meets(wall, walk)
  claim wall.winding(walk.from) - wall.winding(walk.to)
    == sweep(walk, wall.to) - sweep(walk, wall.from)

  straddling_meet(wall, walk)
}

// Each corner ends one wall and starts the next, so the changes cancel.
proof fn walk_past_walls(corners: [Point], walk: Segment, count: Int) {
  require 0 <= count <= corners.size, corners.size > 0
  require every wall in walls_of(corners) { not meets(wall, walk) }
  decreases count

  spec walls = walls_of(corners)[..count]
  claim walls.sum(wall => crossing(wall, walk.from)) - walls.sum(wall => crossing(wall, walk.to))
    == sweep(walk, corners[if count < corners.size { count } else { 0 }]) - sweep(walk, corners[0])

  if count > 0 {
    walk_past_walls(corners, walk, count - 1)
    walk_past_wall(walls_of(corners)[count - 1], walk)
  }
}
