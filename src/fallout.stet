// Where a rack's fallout lands.
import extra/space
import ./calibers { AimAngle, Caliber, Degrees }
import ./geometry { Coordinate, Feet, Point }

// A plan's coordinates stop short of the geometry's, which leaves room for the longest shift.
pub type PlanCoordinate = Feet where -10_000_000 <= it <= 10_000_000

// Measured clockwise from north.
pub type Bearing = Degrees where 0 <= it <= 360

// All that the designer chooses about a rack.
pub data Setup {
  x: PlanCoordinate,
  y: PlanCoordinate,
  caliber: Caliber,
  bearing: Bearing,
  angle: AimAngle,
}

pub data Circle { center: Point, radius: Feet }

// Rounding the center to hundredths of a foot moves it by less than this.
const rounding_allowance: Feet = 0.01

// The caliber's fallout circle, shifted downrange. If its center has to be rounded, the circle
// grows so that it still covers the true one.
pub fn circle(setup: Setup) -> Circle {
  claim setup.caliber.radius <= result.radius <= setup.caliber.radius + 0.01

  // In hundredths of a foot. The library's angles run counterclockwise from east.
  downrange = F64(setup.caliber.drift.units * setup.angle.units) / 100.0
  shift = space.direction_from_degrees(90.0 - F64(setup.bearing)) * downrange
  is_exact = shift.x == shift.x.round() and shift.y == shift.y.round()
  Circle {
    center: Point { x: shifted(setup.x, shift.x), y: shifted(setup.y, shift.y) },
    radius: if is_exact { setup.caliber.radius } else { setup.caliber.radius + rounding_allowance },
  }
}

fn shifted(start: PlanCoordinate, hundredths: F64) -> Coordinate {
  step = hundredths.round().to_int(low: -50_000_000, high: 50_000_000)
    else panic("no shift is longer than the room that a plan leaves for it")
  start + Feet.units(step)
}
