fn three_inch(bearing: Bearing, angle: AimAngle) -> Circle {
  circle(Setup { x: 100, y: 200, caliber: :three, bearing, angle })
}

fn around(x: Coordinate, y: Coordinate, radius: Feet) -> Circle {
  Circle { center: Point { x, y }, radius }
}

test "a vertical rack's circle is centered on it, whatever its bearing" (bearing: Bearing) {
  expect three_inch(bearing, 0) == around(100, 200, 210)
}

test "bearings run clockwise from north" {
  expect three_inch(0, 10) == around(100, 305, 210)
  expect three_inch(90, 10) == around(205, 200, 210)
  expect three_inch(180, 10) == around(100, 95, 210)
  expect three_inch(270, 10) == around(-5, 200, 210)
  expect three_inch(360, 10) == three_inch(0, 10)
}

test "the shift is in proportion to the angle" {
  expect three_inch(90, 0.5) == around(105.25, 200, 210)
  expect three_inch(90, 20) == around(310, 200, 210)
}

test "a circle grows when its center is rounded" {
  expect three_inch(30, 10) == around(152.5, 290.93, 210.01)
}

test "the longest shift fits at the edge of a plan" {
  setup = Setup { x: 10_000_000, y: -10_000_000, caliber: :twelve, bearing: 90, angle: 90 }
  expect circle(setup) == around(10_003_780, -10_000_000, 840)
}

test "the circle covers the true one, worked out from the size of the shell" (setup: Setup) {
  inches = F64(setup.caliber.inches)
  downrange = 3.5 * inches * F64(setup.angle)
  bearing = F64(setup.bearing).to_radians()

  found = circle(setup)
  east_error = F64(found.center.x - setup.x) - downrange * bearing.sin()
  north_error = F64(found.center.y - setup.y) - downrange * bearing.cos()
  spare = F64(found.radius) - 70.0 * inches - east_error.hypot(north_error)
  expect -0.000000001 < spare < 0.010000001
}

test "every bearing's heading is its sine and cosine" {
  for hundredths in 0..=36_000 {
    Heading { east, north } = heading(Degrees.units(hundredths))
    radians = (F64(hundredths) / 100.0).to_radians()
    expect (F64(east) - radians.sin() * 1e12).abs() < 1.01
    expect (F64(north) - radians.cos() * 1e12).abs() < 1.01
  }
}
