// Exact distances on the site plan. Lengths are whole hundredths of a foot, so no rounding error
// can decide whether something is far enough away.
part proofs/geometry, proofs/inside, proofs/meeting

pub type Feet = Decimal(2)

// Within this range the square of any distance fits in an Int.
pub type Coordinate = Feet where -10_500_000 <= it <= 10_500_000
pub type Distance = Feet where 0 <= it <= 31_000_000

// x grows to the east, and y to the north.
pub data Point { x: Coordinate, y: Coordinate }
pub data Segment { from: Point, to: Point }

// The spot that lies `part / whole` of the way along a segment.
pub spec data Fraction { part: Int, whole: Int }

// Whether that spot of the segment is less than `limit` hundredths of a foot from `point`. This is
// Pythagoras's theorem, with both sides scaled by `whole` so that nothing is divided.
pub spec fn is_near_at(segment: Segment, along: Fraction, point: Point, limit: Int) -> Bool {
  Fraction { part, whole } = along
  east = (segment.from.x.units - point.x.units) * whole
    + (segment.to.x.units - segment.from.x.units) * part
  north = (segment.from.y.units - point.y.units) * whole
    + (segment.to.y.units - segment.from.y.units) * part
  whole > 0
    and 0 <= part <= whole
    and limit > 0
    and east * east + north * north < limit * limit * whole * whole
}

// Whether any spot of the segment is less than `limit` hundredths of a foot from `point`.
pub spec fn is_near(segment: Segment, point: Point, limit: Int) -> Bool {
  any along: Fraction { is_near_at(segment, along, point, limit) }
}

// Whether that spot of the segment is due east of `point`.
pub spec fn is_east_at(segment: Segment, along: Fraction, point: Point) -> Bool {
  Segment { from, to } = segment
  Fraction { part, whole } = along
  whole > 0
    and 0 <= part <= whole
    and from.y.units * (whole - part) + to.y.units * part == point.y.units * whole
    and from.x.units * (whole - part) + to.x.units * part > point.x.units * whole
}

// 1 if the edge passes due east of `point` going north, -1 going south, or else 0. A corner that's
// level with the point counts as south of it.
pub spec fn crossing(edge: Segment, point: Point) -> Int {
  if not any along: Fraction { is_east_at(edge, along, point) } { return 0 }
  Int(edge.to.y > point.y) - Int(edge.from.y > point.y)
}

// An edge is one straight piece of a line or an outline. This is the one from a point to the next,
// or the one that closes an outline, from its last point to its first.
pub spec fn edge_from(points: [Point], i: Int) -> Segment {
  require 0 <= i < points.size

  Segment { from: points[i], to: points[if i + 1 < points.size { i + 1 } else { 0 }] }
}

pub spec fn edges_of(corners: [Point]) -> [Segment] {
  range_list(0, corners.size).map(i => edge_from(corners, i))
}

// Whether the outline with these corners winds around `point`.
pub spec fn is_inside(corners: [Point], point: Point) -> Bool {
  edges_of(corners).sum(edge => crossing(edge, point)) != 0
}

// Whether those spots of the two segments are the same place.
pub spec fn meets_at(a: Segment, along_a: Fraction, b: Segment, along_b: Fraction) -> Bool {
  Fraction { part, whole } = along_a
  other = along_b.part
  whole > 0
    and along_b.whole == whole
    and 0 <= part <= whole
    and 0 <= other <= whole
    and a.from.x.units * (whole - part) + a.to.x.units * part
      == b.from.x.units * (whole - other) + b.to.x.units * other
    and a.from.y.units * (whole - part) + a.to.y.units * part
      == b.from.y.units * (whole - other) + b.to.y.units * other
}

// Whether the segments cross or touch.
pub spec fn meets(a: Segment, b: Segment) -> Bool {
  any along_a: Fraction {
    any along_b: Fraction { meets_at(a, along_a, b, along_b) }
  }
}

// Whether they do so anywhere but at the end of `a`.
pub spec fn meets_before_end(a: Segment, b: Segment) -> Bool {
  any along_a: Fraction {
    any along_b: Fraction {
      meets_at(a, along_a, b, along_b) and along_a.part < along_a.whole
    }
  }
}

// There's no way in or out of an outline except through an edge.
pub proof fn only_edges_divide(corners: [Point], walk: Segment) {
  require every edge in edges_of(corners) { not meets(edge, walk) }
  claim is_inside(corners, walk.from) == is_inside(corners, walk.to)

  if corners.size > 0 { walk_past_edges(corners, walk, corners.size) }
}

// A point is inside a triangle exactly when it's on the same side of all three edges.
pub proof fn inside_of_triangle(a: Point, b: Point, c: Point, point: Point) {
  spec sides = [cross(a, b, point), cross(b, c, point), cross(c, a, point)]
  claim if not sides.has(0) {
    is_inside([a, b, c], point) == (sides.all(side => side > 0) or sides.all(side => side < 0))
  }

  prove edges_of([a, b, c])
    == [Segment { from: a, to: b }, Segment { from: b, to: c }, Segment { from: c, to: a }]
  side_gives_crossing(Segment { from: a, to: b }, point)
  side_gives_crossing(Segment { from: b, to: c }, point)
  side_gives_crossing(Segment { from: c, to: a }, point)
  prove sides[0] * (c.y.units - point.y.units)
      + sides[1] * (a.y.units - point.y.units)
      + sides[2] * (b.y.units - point.y.units)
    == 0
}

// A step east and north, in any unit.
pub spec data Step { east: Int, north: Int }

pub spec fn Step.squared(self) -> Int { @east * @east + @north * @north }

// The dot product of the steps from `origin` to `a` and to `b`.
fn dot(origin: Point, a: Point, b: Point) -> Int {
  (a.x.units - origin.x.units) * (b.x.units - origin.x.units)
    + (a.y.units - origin.y.units) * (b.y.units - origin.y.units)
}

// Their cross product, which is positive if `b` is to the left of the step to `a`.
fn cross(origin: Point, a: Point, b: Point) -> Int {
  (a.x.units - origin.x.units) * (b.y.units - origin.y.units)
    - (a.y.units - origin.y.units) * (b.x.units - origin.x.units)
}

// The square of the distance from `point` to the nearest spot of the segment, rounded down.
fn Segment.squared_distance(self, point: Point) -> Int {
  claim never panics
  claim 0 <= result <= 2 * 2_100_000_000 * 2_100_000_000

  along = dot(@from, @to, point)
  if along <= 0 { return dot(@from, point, point) }

  squared_length = dot(@from, @to, @to)
  if along >= squared_length { return dot(@to, point, point) }

  across = i128(cross(@from, @to, point))
  proof projection_is_short(
    Step { east: @from.y.units - @to.y.units, north: @to.x.units - @from.x.units },
    step_between(@from, point),
    across,
  )
  prove step_between(@from, point).squared() <= 2 * 2_100_000_000 * 2_100_000_000
  Int(across * across / squared_length)
}

// The distance from `point` to the nearest spot of the segment, rounded down.
pub fn Segment.distance(self, point: Point) -> Distance {
  claim never panics
  claim every limit: Int { is_near(self, point, limit) == (result.units < limit) } by {
    near_means_short(self, point, limit)
  }

  Feet.units(@squared_distance(point).isqrt())
}

// Whether the edges, which form a closed outline, go around `point`. This counts windings, so a
// part that an outline encloses twice is still inside. A point on an edge may count either way.
pub fn surrounds(edges: [Segment], point: Point) -> Bool {
  claim result == (edges.sum(edge => crossing(edge, point)) != 0)

  edges.sum(edge => edge.winding(point)) != 0
}

// 1 if the segment crosses the ray due east of `point` going north, -1 going south, or else 0.
fn Segment.winding(self, point: Point) -> Int {
  claim result == crossing(self, point) by { side_gives_crossing(self, point) }

  side = cross(@from, @to, point)
  if @from.y <= point.y < @to.y and side > 0 { return 1 }
  if @to.y <= point.y < @from.y and side < 0 { return -1 }
  0
}

// A rectangle whose sides run east and north.
pub data Bounds { west: Coordinate, east: Coordinate, south: Coordinate, north: Coordinate }

pub fn Segment.bounds(self) -> Bounds {
  Bounds {
    west: min(@from.x, @to.x),
    east: max(@from.x, @to.x),
    south: min(@from.y, @to.y),
    north: max(@from.y, @to.y),
  }
}

pub fn Bounds.overlaps(self, other: Bounds) -> Bool {
  @west <= other.east and other.west <= @east and @south <= other.north and other.south <= @north
}

pub spec fn Bounds.contains(self, other: Bounds) -> Bool {
  @west <= other.west and other.east <= @east and @south <= other.south and other.north <= @north
}

pub fn bounds_around(segments: [Segment]) -> Bounds {
  require segments.size >= 1
  claim every segment in segments { result.contains(segment.bounds()) }

  var all = segments[0].bounds()
  for segment in segments {
    one = segment.bounds()
    all = Bounds {
      west: min(all.west, one.west),
      east: max(all.east, one.east),
      south: min(all.south, one.south),
      north: max(all.north, one.north),
    }
  }

  all
}

// Whether the segment crosses or touches the endless line through `other`.
fn Segment.straddles(self, other: Segment) -> Bool {
  start = cross(other.from, other.to, @from)
  end = cross(other.from, other.to, @to)
  min(start, end) <= 0 <= max(start, end)
}

pub fn Segment.touches(self, other: Segment) -> Bool {
  claim result == meets(self, other) by { meeting_is_straddling(self, other) }

  @bounds().overlaps(other.bounds()) and @straddles(other) and other.straddles(self)
}

// Whether `next`, which starts where this segment ends, runs back along it.
pub fn Segment.is_retraced_by(self, next: Segment) -> Bool {
  claim if @from != @to and @to == next.from { result == meets_before_end(self, next) } by {
    retracing_is_turning_back(self, next)
  }

  cross(@to, @from, next.to) == 0 and dot(@to, @from, next.to) > 0
}

// The segments that join each point to the next.
pub fn path(points: [Point]) -> List<Segment> {
  require points.size >= 1
  claim result.size == points.size - 1
  claim every i, segment in result { segment == Segment { from: points[i], to: points[i + 1] } }

  List.filled_by(points.size - 1, i => Segment { from: points[i], to: points[i + 1] })
}

// The same, with one more from the last corner back to the first.
pub fn outline(corners: [Point]) -> List<Segment> {
  require corners.size >= 1
  claim result == edges_of(corners)

  path(corners) + [Segment { from: corners[corners.size - 1], to: corners[0] }]
}
