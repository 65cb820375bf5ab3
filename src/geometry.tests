import math { tau }
import extra/space/shapes
import ./helpers { at, vector }

test "the nearest spot is beside the point, or else an end" {
  fence = Segment { from: at(0, 0), to: at(100, 0) }
  expect fence.distance(at(40, 7.25)) == 7.25
  expect fence.distance(at(40, 0)) == 0
  expect fence.distance(at(-3, 4)) == 5
  expect fence.distance(at(105, -12)) == 13
}

test "a distance is rounded down" {
  expect Segment { from: at(0, 0), to: at(10, 10) }.distance(at(0, 4)) == 2.82
}

test "a segment may be a single point" {
  expect Segment { from: at(1, 1), to: at(1, 1) }.distance(at(4, 5)) == 5
}

test "the farthest corners don't overflow" {
  diagonal = Segment { from: at(-10_500_000, -10_500_000), to: at(10_500_000, 10_500_000) }
  expect diagonal.distance(at(10_500_000, -10_500_000)) == 14_849_242.40
  expect Segment { ..diagonal, to: diagonal.from }.distance(diagonal.to) == 29_698_484.80
}

test "distances agree with the library's, which uses floats" (segment: Segment, point: Point) {
  from = vector(segment.from)
  nearest = shapes.closest_point_on_segment(vector(point), from, vector(segment.to))
  lost = (nearest - vector(point)).length() - F64(segment.distance(point))
  expect -0.000001 < lost < 0.010001
}

test "an L-shaped outline surrounds its arms and not its notch, in either direction" {
  corners: List<Point> = [at(0, 0), at(8, 0), at(8, 4), at(4, 4), at(4, 8), at(0, 8)]
  edges = outline(if each(true, false) { corners } else { corners.reversed() })

  // Some of these are level with a corner.
  expect surrounds(edges, each(at(2, 2), at(6, 2), at(2, 6), at(2, 4)))
  expect not surrounds(edges, each(at(6, 6), at(-1, 4), at(-1, 0), at(-1, 8), at(9, 2), at(2, 9)))
}

test "an outline that's traced twice still surrounds its middle" {
  corners: List<Point> = [at(0, 0), at(8, 0), at(0, 8)]
  expect surrounds(outline(corners + corners), at(2, 2))
}

test "beside a slanted edge, a hundredth of a foot decides" {
  corners: List<Point> = [at(0, 0), at(100, 0), at(0, 100)]
  edges = outline(if each(true, false) { corners } else { corners.reversed() })
  expect surrounds(edges, each(at(89.99, 10), at(49.99, 50), at(9.99, 90)))
  expect not surrounds(edges, each(at(90.01, 10), at(50.01, 50), at(10.01, 90)))
}

type Small = Int where -4 <= it <= 4
type Corners = List<(Small, Small)> where 3 <= it.size <= 8

// How many times the outline goes around the point, found by adding up the angles of its edges.
fn turns_around(corners: [Point], point: Point) -> F64 {
  var total = 0.0
  for i, corner in corners {
    a = vector(corner) - vector(point)
    b = vector(corners[(i + 1) % corners.size]) - vector(point)
    total += (a.x * b.y - a.y * b.x).atan2(a.x * b.x + a.y * b.y)
  }

  (total / tau).round()
}

fn expect_same_as_angles(corners: [Point], point: Point) {
  require corners.size >= 1

  edges = outline(corners)
  if edges.all(edge => edge.distance(point) > 0) {
    expect surrounds(edges, point) == (turns_around(corners, point) != 0.0)
  }
}

// On so small a grid, edges often cross or overlap, and corners are often level with the point.
test "an outline surrounds the points that its edges make a full turn around" (grid: Corners) {
  corners = grid.map(((x, y)) => at(Feet(x), Feet(y)))
  for x in -5..=5 {
    for y in -5..=5 { expect_same_as_angles(corners, at(Feet(x), Feet(y))) }
  }
}

test "so does a triangle of any size" (a: Point, b: Point, c: Point, point: Point) {
  expect_same_as_angles([a, b, c], point)
}

test "segments touch if they cross, overlap or share an end, and a hundredth of a foot decides" {
  fence = Segment { from: at(0, 0), to: at(10, 10) }
  (from, to, is_touching) = each(
    (at(0, 10), at(10, 0), true),
    (at(5, 5), at(9, 0), true),
    (at(5.01, 5), at(9, 0), false),
    (at(2, 2), at(3, 3), true),
    (at(10, 10), at(20, 20), true),
    (at(10.01, 10.01), at(20, 20), false),
  )
  expect fence.touches(Segment { from, to }) == is_touching
  expect Segment { from, to }.touches(fence) == is_touching
}

test "a segment is only retraced by one that turns straight back" {
  fence = Segment { from: at(0, 0), to: at(10, 10) }
  expect fence.is_retraced_by(Segment { from: fence.to, to: each(at(9, 9), at(0, 0), at(-5, -5)) })
  expect not fence.is_retraced_by(Segment { from: fence.to, to: each(at(20, 20), at(0, 0.01)) })
}
