import random
import vectors { Vec3 }
import extra/space/shapes
import ./calibers { Degrees }
import ./helpers { at, vector }

// Its length is 6 ft for each mph.
fn three_inch(start: Point, from: Bearing?, speed: Speed) -> Course {
  Wind { from, speed }.course(start, :three)
}

const fence = Segment { from: at(-600, 0), to: at(600, 0) }

test "the drift is 2 ft for each mph and inch" {
  expect drift(:three, 15) == 90
  expect drift(:two_and_a_half, 0.01) == 0.05
  expect drift(:twelve, 60) == 1440
}

test "a wind blows from its bearing" {
  expect three_inch(at(0, 300), each(0, 360), 15).distance(fence) == 210
  expect three_inch(at(0, -300), 180, 15).distance(fence) == 210
  expect three_inch(at(-900, 0), 270, 15).distance(fence) == 210
  expect three_inch(at(900, 0), 90, 15).distance(fence) == 210
  expect three_inch(at(0, 300), 45, 15).distance(fence) == 236.36
}

// The proofs start from this.
test "every wind's heading is within its tolerance of the true one" {
  for hundredths in 0..=36_000 {
    heading = downwind(Degrees.units(hundredths))
    radians = (F64(hundredths) / 100.0).to_radians()
    allowed = F64(tolerance(heading)) + 0.001  // The floats have an error of their own.
    expect (F64(heading.east) + radians.sin() * 1e12).abs() < allowed
    expect (F64(heading.north) + radians.cos() * 1e12).abs() < allowed
    expect (tolerance(heading) == 0) == (hundredths % 9000 == 0)
  }
}

test "a wind from any direction takes its whole drift off the distance" {
  expect three_inch(at(900, 400), none, 15).distance(fence) == 410
}

test "a course that passes a corner is nearest partway along" {
  expect three_inch(at(700, 150), 0, 50).distance(fence) == 100
}

test "a course that meets the edge is at no distance, however far it goes on" {
  expect three_inch(at(0, 30), each<Bearing?>(none, 0, 33.33), 60).distance(fence) == 0
  expect three_inch(at(-700, 0), 270, 60).distance(fence) == 0
}

test "a wind that blows ever so slightly toward the edge counts" {
  expect three_inch(at(0, 260), 270.01, 0.01).distance(fence) == 259.99
  expect three_inch(at(600, 260), 270.01, 60).distance(fence) == 259.99
}

test "a course that stops just short of a corner loses nothing to where its end is rounded" {
  expect three_inch(at(-600.05, 0.97), 270.02, 0.01).distance(fence) == 0.96
  expect Wind { from: 270.02, speed: 0.01 }.course(at(-600.06, 0.97), :two_and_a_half)
      .distance(fence)
    == 0.97
}

test "a wind that blows away from the edge or along it changes nothing, at any bearing" {
  start = at(each(0, -600, -600.01, -610, 599.99), 260)
  speed: Speed = each(0.01, 1, 17, 60)
  for hundredths in 9_000..=27_000 {
    expect three_inch(start, Degrees.units(hundredths), speed).distance(fence) >= 260
  }
}

test "nor does one that blows along a diagonal edge" {
  diagonal = Segment { from: at(0, 0), to: at(0.02, 0.02) }
  from: Bearing = each(45, 225)
  for offset in 1..3000 {
    start = at(Feet.units(-offset), Feet.units(offset + 1))
    expect three_inch(start, from, 60).distance(diagonal) == diagonal.distance(start)
  }
}

test "the farthest corners don't overflow" {
  corner = at(10_500_000, 10_500_000)
  course = Wind { from: 45, speed: 60 }.course(at(-10_500_000, -10_500_000), :twelve)
  expect course.distance(Segment { from: corner, to: corner }) == 29_698_484.80
}

// The distance along a course falls and then rises, so a search by thirds finds its least.
fn searched_distance(start: Point, from: Bearing, feet: F64, edge: Segment) -> F64 {
  radians = F64(from).to_radians()
  step = Vec3 { x: -radians.sin(), y: -radians.cos(), z: 0.0 }
  var low = 0.0, high = feet
  for _ in 0..100 {
    third = (high - low) / 3.0
    if float_distance(vector(start) + step * (low + third), edge)
        < float_distance(vector(start) + step * (high - third), edge) {
      high -= third
    } else {
      low += third
    }
  }

  float_distance(vector(start) + step * low, edge)
}

fn float_distance(spot: Vec3<F64>, edge: Segment) -> F64 {
  (shapes.closest_point_on_segment(spot, vector(edge.from), vector(edge.to)) - spot).length()
}

fn expect_same_as_search(
  start: Point,
  from: Bearing,
  speed: Speed,
  caliber: Caliber,
  edge: Segment,
) {
  found = Wind { from, speed }.course(start, caliber).distance(edge)
  feet = 2.0 * F64(speed) * F64(caliber.inches)
  lost = searched_distance(start, from, feet, edge) - F64(found)
  expect -0.0000001 < lost < 0.010002
  expect found <= edge.distance(start)
}

test "a distance is never more than a search with floats finds, and barely less" (
  start: Point,
  from: Bearing,
  speed: Speed,
  caliber: Caliber,
  edge: Segment,
) {
  expect_same_as_search(start, from, speed, caliber, edge)
}

fn near_origin(edit rng: random.Rng, size: Int) -> Point {
  at(Feet.units(rng.below(2 * size + 1) - size), Feet.units(rng.below(2 * size + 1) - size))
}

// At each size the course is about as long as the edge, so they often cross or nearly do.
test "so it is when the edge is within the wind's reach" {
  var rng = random.new(1)
  size = each(3, 30, 1000, 100_000)
  for _ in 0..5000 {
    edge = Segment { from: near_origin(edit rng, size), to: near_origin(edit rng, size) }
    speed = Mph.units(rng.below(min(size, 6000) + 1))
    caliber = Caliber.all[rng.below(Caliber.all.size)]
    from = Degrees.units(rng.below(36_001))
    expect_same_as_search(near_origin(edit rng, size), from, speed, caliber, edge)
  }
}

test "a drift that needs no rounding costs nothing extra" {
  var rng = random.new(2)
  size = each(8, 1000, 100_000, 1_000_000_000)
  (from, east, north) = each((0, 0, -1), (90, -1, 0), (180, 0, 1), (270, 1, 0), (360, 0, -1))
  for _ in 0..2000 {
    edge = Segment { from: near_origin(edit rng, size), to: near_origin(edit rng, size) }
    start = near_origin(edit rng, size)
    speed = Mph.units(rng.below(min(size / 4, 6000) + 1))
    feet = Feet.units(6 * speed.units)
    path = Segment { from: start, to: at(start.x + feet * east, start.y + feet * north) }
    from_ends = min(
      min(edge.distance(path.from), edge.distance(path.to)),
      min(path.distance(edge.from), path.distance(edge.to)),
    )
    expect three_inch(start, Degrees(from), speed).distance(edge)
      == if path.touches(edge) { 0 } else { from_ends }
    expect three_inch(start, Degrees.units(rng.below(36_001)), 0).distance(edge)
      == edge.distance(start)
  }
}
