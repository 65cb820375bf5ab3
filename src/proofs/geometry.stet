// Why `Segment.distance` is the distance to the nearest spot of the segment.
part of geometry

// The squared distance from a point to a spot of a segment is a parabola in the spot's position.
// These are its coefficients, and the cross product that gives its lowest value.
spec data Parabola { squared_length: Int, along: Int, squared_start: Int, across: Int }

spec fn parabola_of(segment: Segment, point: Point) -> Parabola {
  Parabola {
    squared_length: dot(segment.from, segment.to, segment.to),
    along: dot(segment.from, segment.to, point),
    squared_start: dot(segment.from, point, point),
    across: cross(segment.from, segment.to, point),
  }
}

spec fn Parabola.is_valid(self) -> Bool {
  @squared_length >= 0
    and @squared_start >= 0
    and @squared_length * @squared_start == @along * @along + @across * @across
}

// Its value at a spot, scaled by the square of `whole`.
spec fn Parabola.at(self, spot: Fraction) -> Int {
  @squared_length * spot.part * spot.part
    - 2 * @along * spot.part * spot.whole
    + @squared_start * spot.whole * spot.whole
}

spec fn Parabola.lowest_spot(self) -> Fraction {
  if @along <= 0 { return Fraction { part: 0, whole: 1 } }
  if @along >= @squared_length { return Fraction { part: 1, whole: 1 } }
  Fraction { part: @along, whole: @squared_length }
}

// Its value there, rounded down.
spec fn Parabola.lowest(self) -> Int {
  if @along <= 0 { return @squared_start }
  if @along >= @squared_length { return @squared_length - 2 * @along + @squared_start }
  @across * @across / @squared_length
}

proof fn no_spot_is_lower(curve: Parabola, spot: Fraction) {
  require curve.is_valid(), 0 <= spot.part <= spot.whole
  claim curve.at(spot) >= curve.lowest() * spot.whole * spot.whole

  Parabola { squared_length, along, squared_start, across } = curve
  Fraction { part, whole } = spot
  if along <= 0 {
    // The parabola only rises from the segment's start.
    prove along * part * whole <= 0
  } else if along >= squared_length {
    // It falls all the way to the segment's end.
    prove 2 * along * whole - squared_length * (whole + part) >= 0
  } else {
    // It's lowest in between, which completing the square shows.
    offset = squared_length * part - along * whole
    prove squared_length * curve.at(spot) == offset * offset + across * across * whole * whole
    prove squared_length * curve.at(spot) >= squared_length * (curve.lowest() * whole * whole)
  }
}

proof fn lowest_is_reached(curve: Parabola, bound: Int) {
  require curve.is_valid(), curve.lowest() < bound

  spec spot = curve.lowest_spot()
  claim curve.at(spot) < bound * spot.whole * spot.whole

  if 0 < curve.along < curve.squared_length {
    prove curve.across * curve.across < bound * curve.squared_length
  }
}

proof fn parabola_is_valid(segment: Segment, point: Point) {
  claim parabola_of(segment, point).is_valid()
  claim parabola_of(segment, point).lowest() == segment.squared_distance(point)
}

proof fn near_means_low(segment: Segment, spot: Fraction, point: Point, limit: Int) {
  claim is_near_at(segment, spot, point, limit)
    == (spot.whole > 0
      and 0 <= spot.part <= spot.whole
      and limit > 0
      and parabola_of(segment, point).at(spot) < limit * limit * spot.whole * spot.whole)
}

proof fn near_means_short(segment: Segment, point: Point, limit: Int) {
  claim is_near(segment, point, limit)
    == (limit > 0 and segment.squared_distance(point) < limit * limit)

  curve = parabola_of(segment, point)
  parabola_is_valid(segment, point)
  if limit > 0 and curve.lowest() < limit * limit {
    lowest_is_reached(curve, limit * limit)
    near_means_low(segment, curve.lowest_spot(), point, limit)
  } else {
    prove every spot: Fraction { not is_near_at(segment, spot, point, limit) } by {
      if limit > 0 and 0 <= spot.part <= spot.whole { no_spot_is_lower(curve, spot) }
    }
  }
}

proof fn squares_keep_order(a: Int, b: Int) {
  require b >= 0, a * a <= b * b
  claim a <= b
}

// Two steps go no further than their lengths add up to.
pub proof fn triangle_inequality(a: Step, a_limit: Int, b: Step, b_limit: Int) {
  require a_limit >= 0, a.squared() <= a_limit * a_limit
  require b_limit >= 0, b.squared() <= b_limit * b_limit

  spec both = Step { east: a.east + b.east, north: a.north + b.north }
  spec limit = a_limit + b_limit
  claim both.squared() <= limit * limit
  claim if a.squared() < a_limit * a_limit { both.squared() < limit * limit }

  // This is the Cauchy-Schwarz inequality.
  along = a.east * b.east + a.north * b.north
  across = a.east * b.north - a.north * b.east
  prove along * along + across * across == a.squared() * b.squared()
  prove a.squared() * b.squared() <= (a_limit * a_limit) * (b_limit * b_limit)
  squares_keep_order(along, a_limit * b_limit)
}

// The part of a step that lies along an axis is no longer than the step.
pub proof fn projection_is_short(axis: Step, step: Step, product: Int) {
  spec along = axis.east * step.east + axis.north * step.north

  require axis.east != 0 or axis.north != 0, product.abs() <= along.abs()

  claim axis.squared() > 0 and 0 <= product * product / axis.squared() <= step.squared()

  across = axis.east * step.north - axis.north * step.east
  quotient_is_small(product, along, across, axis.squared(), step.squared())
}

proof fn quotient_is_small(product: Int, along: Int, across: Int, divisor: Int, limit: Int) {
  require divisor > 0, product.abs() <= along.abs()
  require along * along + across * across == divisor * limit
  claim 0 <= product * product / divisor <= limit
}
