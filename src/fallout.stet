// Where a rack's fallout lands.
import extra/space
import ./calibers { AimAngle, Caliber, Degrees }
import ./geometry { Coordinate, Feet, Point, Step }

part proofs/fallout

// A plan's coordinates stop short of the geometry's, which leaves room for the longest shift.
pub type PlanCoordinate = Feet where -10_000_000 <= it <= 10_000_000

// Measured clockwise from north.
pub type Bearing = Degrees where 0 <= it <= 360

// All that the designer chooses about a rack.
pub data Setup {
  x: PlanCoordinate,
  y: PlanCoordinate,
  caliber: Caliber,
  bearing: Bearing,
  angle: AimAngle,
}

pub fn Setup.position(self) -> Point { Point { x: @x, y: @y } }

pub data Circle { center: Point, radius: Feet }

// Whether `point` is in the circle or on its edge.
pub spec fn Circle.covers(self, point: Point) -> Bool {
  east = point.x.units - @center.x.units
  north = point.y.units - @center.y.units
  @radius >= 0 and east * east + north * north <= @radius.units * @radius.units
}

// A heading's parts are in trillionths.
pub const whole_step = 1_000_000_000_000

pub type HeadingPart = Int where -whole_step <= it <= whole_step

// How far east and north a step along a bearing goes. With whole numbers, the rest of the shift is
// exact, and can be proved.
pub data Heading { east: HeadingPart, north: HeadingPart }
  where i128(east) * east + i128(north) * north <= i128(whole_step) * whole_step

// The build works out every heading there is, so one that broke the rule above would stop the
// build.
const headings: List<Heading> =
  List.filled_by(36_001, hundredths => sine_and_cosine(Degrees.units(hundredths)))

pub fn heading(bearing: Bearing) -> Heading {
  claim never panics

  headings[bearing.units]
}

// They're rounded toward 0, so that a step is never too long.
fn sine_and_cosine(bearing: Bearing) -> Heading {
  // The library's angles run counterclockwise from east.
  step = space.direction_from_degrees(90.0 - F64(bearing)) * F64(whole_step)
  Heading { east: heading_part(step.x), north: heading_part(step.y) }
}

fn heading_part(trillionths: F64) -> HeadingPart {
  trillionths.trunc().to_int(low: -whole_step, high: whole_step) else panic("no sine is over 1")
}

// A shift per degree times an angle times a heading's part has this many units in a hundredth of a
// foot.
pub const fine_units = 100 * whole_step

// How far `center` is to the east and to the north of where it belongs, in those units. It belongs
// along `step` from the rack, by the caliber's shift for each degree of aim.
pub spec fn center_error(setup: Setup, step: Heading, center: Point) -> Step {
  downrange = setup.caliber.shift_per_degree.units * setup.angle.units
  Step {
    east: (center.x.units - setup.x.units) * fine_units - downrange * step.east,
    north: (center.y.units - setup.y.units) * fine_units - downrange * step.north,
  }
}

// Rounding the center to hundredths of a foot moves it by less than this.
const rounding_allowance: Feet = 0.01

// The caliber's fallout circle, shifted downrange. If its center has to be rounded, the circle
// grows so that it still covers the true one.
pub fn circle(setup: Setup) -> Circle {
  // The center is the true one, to the nearest hundredth of a foot each way.
  spec error = center_error(setup, heading(setup.bearing), result.center)
  claim 2 * error.east.abs() <= fine_units and 2 * error.north.abs() <= fine_units

  // The circle only grows if it has to, and then by enough for that error.
  spec is_rounded = error.east != 0 or error.north != 0
  spec spare = (result.radius.units - setup.caliber.radius.units) * fine_units
  claim result.radius == setup.caliber.radius + if is_rounded { 0.01 } else { 0 }
  claim error.squared() <= spare * spare by { rounding_is_short(error) }

  // At an allowed angle, the rack stands within the circle.
  claim if setup.angle <= setup.caliber.max_angle { result.covers(setup.position()) } by {
    shift_is_within_radius(setup, heading(setup.bearing), result)
  }

  downrange = i128(setup.caliber.shift_per_degree.units * setup.angle.units)
  step = heading(setup.bearing)
  east = downrange * step.east
  north = downrange * step.north
  is_exact = east % fine_units == 0 and north % fine_units == 0
  Circle {
    center: Point { x: shifted(setup.x, east), y: shifted(setup.y, north) },
    radius: if is_exact { setup.caliber.radius } else { setup.caliber.radius + rounding_allowance },
  }
}

// Moves by a number of fine units, rounded to the nearest hundredth of a foot.
fn shifted(start: PlanCoordinate, fine: i128) -> Coordinate {
  half = if fine < 0 { -fine_units / 2 } else { fine_units / 2 }
  start + Feet.units(Int((fine + half) / fine_units))
}
