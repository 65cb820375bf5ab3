// Where a wind may carry a circle's center, and how near that comes to a segment.
import ./calibers { Caliber }
import ./fallout { Bearing, Heading, HeadingPart, whole_step }
import ./geometry { Distance, Feet, Fraction, Point, Segment, Step }

part proofs/winds

pub type Mph = Decimal(2)

pub const top_speed = 60

pub type Speed = Mph where 0 <= it <= top_speed

// `from` is none if it may blow from any direction.
pub data Wind { from: Bearing?, speed: Speed }

pub type Drift = Feet where 0 <= it <= 1440

// How far the fallout is carried: 2 ft for each mph and inch of caliber. That figure is assumed.
pub fn drift(caliber: Caliber, speed: Speed) -> Drift {
  claim 10 * result.units == 2 * speed.units * caliber.inches.units

  Feet.units(2 * speed.units * caliber.inches.units / 10)
}

// None of these winds carries it farther than this.
pub fn longest_drift(caliber: Caliber, all: [Wind]) -> Drift {
  claim every wind in all { drift(caliber, wind.speed) <= result }

  all.map(wind => drift(caliber, wind.speed)).max() else 0
}

// A wind may drop, so the center may be anywhere from `start` to `length` along the heading. With
// no heading, it may go that far in any direction.
pub data Course { start: Point, length: Drift, heading: Heading? }

// A move of `east / whole` and `north / whole` hundredths of a foot, in a wind that's blowing just
// hard enough for a drift of `length / whole`.
pub spec data Move { east: Int, north: Int, length: Int, whole: Int }

// Whether the move ends on the course. The true heading can't be written as a fraction, so this
// allows any that's within the tolerance.
pub spec fn Course.allows(self, move: Move) -> Bool {
  Move { east, north, length, whole } = move
  whole > 0
    and 0 <= length <= @length.units * whole
    and Step { east, north }.squared() <= length * length
    and if @heading is some(heading) {
      (east * whole_step - heading.east * length).abs() <= tolerance(heading) * length
        and (north * whole_step - heading.north * length).abs() <= tolerance(heading) * length
    }
}

// The step from where the move ends to the spot that's `part / move.whole` of the way along the
// edge, scaled by `move.whole`.
pub spec fn step_after(move: Move, start: Point, edge: Segment, part: Int) -> Step {
  Step {
    east: (edge.from.x.units - start.x.units) * move.whole
      + (edge.to.x.units - edge.from.x.units) * part
      - move.east,
    north: (edge.from.y.units - start.y.units) * move.whole
      + (edge.to.y.units - edge.from.y.units) * part
      - move.north,
  }
}

// Whether that step is shorter than `limit`. Any two fractions can be written over one denominator.
pub spec fn is_near_after(
  move: Move,
  start: Point,
  edge: Segment,
  along: Fraction,
  limit: Int,
) -> Bool {
  along.whole == move.whole
    and 0 <= along.part <= move.whole
    and limit > 0
    and step_after(move, start, edge, along.part).squared()
      < (limit * move.whole) * (limit * move.whole)
}

// Whether anywhere on the course is less than `limit` hundredths of a foot from the edge.
pub spec fn Course.comes_within(self, edge: Segment, limit: Int) -> Bool {
  any move: Move {
    any along: Fraction {
      @allows(move) and is_near_after(move, @start, edge, along, limit)
    }
  }
}

pub fn Wind.course(self, start: Point, caliber: Caliber) -> Course {
  claim result.start == start and result.length == drift(caliber, @speed)

  // It leads straight away from where the wind comes from.
  claim if @from is some(from) {
    result.heading is some(heading)
      and heading.east == -fallout.heading(from).east
      and heading.north == -fallout.heading(from).north
  } else {
    result.heading is none
  }

  Course { start, length: drift(caliber, @speed), heading: @from.map(from => downwind(from)) }
}

// At each speed up to the wind's own, its whole drift is on the course. For a wind from any
// direction, that holds along every heading.
pub proof fn every_speed_is_on_course(
  wind: Wind,
  caliber: Caliber,
  start: Point,
  speed: Speed,
  heading: Heading,
) {
  spec course = wind.course(start, caliber)
  spec feet = drift(caliber, speed).units

  require speed <= wind.speed, (course.heading else heading) == heading

  claim course.allows(Move {
    east: heading.east * feet,
    north: heading.north * feet,
    length: whole_step * feet,
    whole: whole_step,
  })

  fallout.scaled_heading(heading, feet, whole_step * feet)
}

fn downwind(from: Bearing) -> Heading {
  upwind = fallout.heading(from)
  Heading { east: -upwind.east, north: -upwind.north }
}

// How many trillionths each part of a heading may be from the true one.
pub fn tolerance(heading: Heading) -> Int {
  if heading.east == 0 or heading.north == 0 { 0 } else { 2 }
}

// This reaches across the whole plan, and a dot product of two such axes still fits in an Int.
const longest_part = 2_101_000_000

type AxisPart = Int where -longest_part <= it <= longest_part

// A direction to measure in. Its length doesn't matter.
data Axis { east: AxisPart, north: AxisPart }

fn axis_between(from: Point, to: Point) -> Axis {
  Axis { east: to.x.units - from.x.units, north: to.y.units - from.y.units }
}

fn Axis.turned(self) -> Axis { Axis { east: @north, north: -@east } }

fn Axis.facing(self, other: Axis) -> Axis {
  if @dot(other) < 0 { Axis { east: -@east, north: -@north } } else { self }
}

// The same direction, made so long that rounding a product with it loses next to nothing.
fn Axis.stretched(self) -> Axis {
  scale = longest_part / max(max(@east.abs(), @north.abs()), 1)
  Axis { east: @east * scale, north: @north * scale }
}

// The direction to the same place, after going `length` along the heading.
fn Axis.after(self, heading: Heading, length: Drift) -> Axis {
  proved require max(@east.abs(), @north.abs()) + length.units <= longest_part
  claim never panics

  scale = longest_part / max(max(@east.abs(), @north.abs()) + length.units, 1)
  gone = length.units * scale
  Axis {
    east: @east * scale - part_of(gone, heading.east),
    north: @north * scale - part_of(gone, heading.north),
  }
}

fn part_of(length: Size, part: HeadingPart) -> Int {
  claim never panics
  claim result.abs() <= length

  Int(i128(length) * part / whole_step)
}

fn Axis.dot(self, other: Axis) -> Int { @east * other.east + @north * other.north }

// The least distance from the edge to anywhere on the course, rounded down.
//
// The course's far end falls between hundredths of a foot. Rounding it and allowing for that would
// blame a wind that blows almost along an edge, but away from it. So this measures the gap between
// the two along several axes. No gap is wider than the distance, so the rounding of an axis can't
// help a rack. The widest is the distance, since the shortest line between two segments is square
// to one of them or joins two ends.
pub fn Course.distance(self, edge: Segment) -> Distance {
  claim never panics
  claim not @comes_within(edge, result.units)
  claim result <= edge.distance(@start) by { calm_is_clear(self, edge, result.units) }

  // No wind is worse than one from any direction, which takes off exactly its drift.
  spec least = max(edge.distance(@start) - @length, 0)
  claim if @heading is none { result == least } else { result >= least }

  in_any_direction = max(edge.distance(@start) - @length, 0)
  proof rest_is_clear(self, edge, in_any_direction.units)
  heading = @heading else return in_any_direction
  to_first = axis_between(@start, edge.from)
  to_second = axis_between(@start, edge.to)
  axes = [
    axis_between(edge.from, edge.to).turned(),
    Axis { east: heading.east / 500, north: heading.north / 500 }.turned(),
    to_first,
    to_second,
    to_first.after(heading, @length),
    to_second.after(heading, @length),
  ]

  var widest: Distance = in_any_direction
  for axis in axes {
    outward = axis.facing(to_first).stretched()
    proof gap_is_clear(self, heading, edge, outward)
    widest = max(widest, @gap(heading, edge, outward))
  }

  widest
}

// How far along the axis the edge lies beyond all of the course, rounded down, or 0 if it doesn't.
fn Course.gap(self, heading: Heading, edge: Segment, axis: Axis) -> Distance {
  claim never panics

  lead = min(axis.dot(axis_between(@start, edge.from)), axis.dot(axis_between(@start, edge.to)))
  gap = lead - @advance(heading, axis)
  if gap <= 0 { return 0 }

  proof geometry.projection_is_short(axis.step(), axis_between(@start, edge.from).step(), gap)
  Feet.units(Int(gap * gap / axis.dot(axis)).isqrt())
}

// The most that the course may go along the axis, times the axis's length, rounded up.
fn Course.advance(self, heading: Heading, axis: Axis) -> i128 {
  along = i128(axis.east) * heading.east + i128(axis.north) * heading.north
  doubt = tolerance(heading) * (axis.east.abs() + axis.north.abs())
  (max(along + doubt, 0) * @length.units + whole_step - 1) / whole_step
}
