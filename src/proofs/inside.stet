// Why `surrounds` tells the inside of an outline from the outside.
part of geometry

proof fn side_gives_crossing(edge: Segment, point: Point) {
  spec side = cross(edge.from, edge.to, point)
  claim if edge.from.y <= point.y < edge.to.y { crossing(edge, point) == Int(side > 0) }
  claim if edge.to.y <= point.y < edge.from.y { crossing(edge, point) == -Int(side < 0) }

  part = point.y.units - edge.from.y.units
  whole = edge.to.y.units - edge.from.y.units

  // The spot to the east is the one that's level with the point.
  if edge.from.y <= point.y < edge.to.y and side > 0 {
    prove is_east_at(edge, Fraction { part, whole }, point)
  } else if edge.to.y <= point.y < edge.from.y and side < 0 {
    prove is_east_at(edge, Fraction { part: -part, whole: -whole }, point)
  }
}

// As a walker goes from one end of `walk` to the other, the ray to their east sweeps over some
// corners. This is 1 if it sweeps over `corner` going north, -1 going south, or else 0.
spec fn sweep(walk: Segment, corner: Point) -> Int {
  side = cross(walk.from, walk.to, corner)
  if walk.from.y < corner.y <= walk.to.y and side < 0 { return 1 }
  if walk.to.y < corner.y <= walk.from.y and side > 0 { return -1 }
  0
}

// Two segments meet if each has its ends on both sides of the other.
proof fn straddling_meet(edge: Segment, walk: Segment) {
  spec start = cross(edge.from, edge.to, walk.from)
  spec end = cross(edge.from, edge.to, walk.to)
  spec first = cross(walk.from, walk.to, edge.from)
  spec second = cross(walk.from, walk.to, edge.to)
  claim if start != end
      and min(start, end) <= 0 <= max(start, end)
      and min(first, second) <= 0 <= max(first, second) {
    meets(edge, walk)
  }

  // The four cross products say how far along each segment they meet.
  if end <= 0 <= start and first <= 0 <= second and start != end {
    whole = start - end
    prove meets_at(edge, Fraction { part: -first, whole }, walk, Fraction { part: start, whole })
  } else if start <= 0 <= end and second <= 0 <= first and start != end {
    whole = end - start
    prove meets_at(edge, Fraction { part: first, whole }, walk, Fraction { part: -start, whole })
  }
}

// An edge that the walk doesn't meet only gains or loses its crossing when the ray sweeps over one
// of its corners.
proof fn walk_past_edge(edge: Segment, walk: Segment) {
  require not meets(edge, walk)
  claim edge.winding(walk.from) - edge.winding(walk.to)
    == sweep(walk, edge.to) - sweep(walk, edge.from)

  straddling_meet(edge, walk)
}

// Each corner ends one edge and starts the next, so the changes cancel.
proof fn walk_past_edges(corners: [Point], walk: Segment, count: Int) {
  require 0 <= count <= corners.size, corners.size > 0
  require every edge in edges_of(corners) { not meets(edge, walk) }
  decreases count

  spec edges = edges_of(corners)[..count]
  claim edges.sum(edge => crossing(edge, walk.from)) - edges.sum(edge => crossing(edge, walk.to))
    == sweep(walk, corners[if count < corners.size { count } else { 0 }]) - sweep(walk, corners[0])

  if count > 0 {
    walk_past_edges(corners, walk, count - 1)
    walk_past_edge(edges_of(corners)[count - 1], walk)
  }
}
