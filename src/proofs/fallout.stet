// Why a rounded circle covers the true one, and the rack itself.
part of fallout

proof fn rounding_is_short(error: Step) {
  require 2 * error.east.abs() <= fine_units, 2 * error.north.abs() <= fine_units
  claim error.squared() <= fine_units * fine_units
}

pub proof fn scaled_heading(step: Heading, downrange: Int, limit: Int) {
  require 0 <= downrange, downrange * whole_step <= limit
  claim Step { east: downrange * step.east, north: downrange * step.north }.squared()
    <= limit * limit

  prove downrange * downrange * (step.east * step.east + step.north * step.north)
    <= downrange * downrange * whole_step * whole_step
}

proof fn offset_is_short(
  offset: Step,
  radius: Int,
  shift: Step,
  reach: Int,
  error: Step,
  spare: Int,
) {
  require reach >= 0, shift.squared() <= reach * reach
  require spare >= 0, error.squared() <= spare * spare
  require offset.east * fine_units == shift.east + error.east
  require offset.north * fine_units == shift.north + error.north
  require radius * fine_units == reach + spare
  claim offset.squared() <= radius * radius

  geometry.triangle_inequality(shift, reach, error, spare)
}

// The true shift is no longer than the caliber's radius, and the rest of the radius covers the
// error.
proof fn shift_is_within_radius(setup: Setup, step: Heading, found: Circle) {
  spec error = center_error(setup, step, found.center)
  spec spare = (found.radius.units - setup.caliber.radius.units) * fine_units

  require setup.angle <= setup.caliber.max_angle, spare >= 0, error.squared() <= spare * spare

  claim found.covers(setup.position())

  downrange = setup.caliber.shift_per_degree.units * setup.angle.units
  reach = setup.caliber.radius.units * fine_units
  scaled_heading(step, downrange, reach)
  offset = Step {
    east: found.center.x.units - setup.x.units,
    north: found.center.y.units - setup.y.units,
  }

  shift = Step { east: downrange * step.east, north: downrange * step.north }
  offset_is_short(offset, found.radius.units, shift, reach, error, spare)
}
