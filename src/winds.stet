// Where a wind may carry a circle's center, and how near that comes to a segment.
import ./calibers { Caliber }
import ./fallout { Bearing, Heading, whole_step }
import ./geometry { Distance, Feet, Point, Segment }

pub type Mph = Decimal(2)

pub const top_speed = 60

pub type Speed = Mph where 0 <= it <= top_speed

// `from` is none if it may blow from any direction.
pub data Wind { from: Bearing?, speed: Speed }

pub type Drift = Feet where 0 <= it <= 1440

// How far the fallout is carried: 2 ft for each mph and inch of caliber. That figure is assumed.
pub fn drift(caliber: Caliber, speed: Speed) -> Drift {
  Feet.units(2 * speed.units * caliber.inches.units / 10)
}

// None of these winds carries it farther than this.
pub fn longest_drift(caliber: Caliber, all: [Wind]) -> Drift {
  all.map(wind => drift(caliber, wind.speed)).max() else 0
}

// A wind may drop, so the center may be anywhere from `start` to `length` along the heading. With
// no heading, it may go that far in any direction.
pub data Course { start: Point, length: Drift, heading: Heading? }

pub fn Wind.course(self, start: Point, caliber: Caliber) -> Course {
  Course { start, length: drift(caliber, @speed), heading: @from.map(from => downwind(from)) }
}

fn downwind(from: Bearing) -> Heading {
  upwind = fallout.heading(from)
  Heading { east: -upwind.east, north: -upwind.north }
}

// How many trillionths each part of a heading may be from the true one.
fn tolerance(heading: Heading) -> Int {
  if heading.east == 0 or heading.north == 0 { 0 } else { 2 }
}

type AxisPart = Int where -2_101_000_000 <= it <= 2_101_000_000

// A direction to measure in. Its length doesn't matter.
data Axis { east: AxisPart, north: AxisPart }

fn axis_between(from: Point, to: Point) -> Axis {
  Axis { east: to.x.units - from.x.units, north: to.y.units - from.y.units }
}

fn Axis.turned(self) -> Axis { Axis { east: @north, north: -@east } }

// The same direction, made so long that rounding a product with it loses next to nothing.
fn Axis.stretched(self) -> Axis {
  scale = 2_101_000_000 / max(max(@east.abs(), @north.abs()), 1)
  Axis { east: @east * scale, north: @north * scale }
}

fn Axis.dot(self, other: Axis) -> Int { @east * other.east + @north * other.north }

// The least distance from the edge to anywhere on the course, rounded down.
//
// The course's far end falls between hundredths of a foot. Rounding it and allowing for that would
// blame a wind that blows almost along an edge, but away from it. So this measures the gap between
// the two along several axes. No gap is wider than the distance, so the rounding of an axis can't
// help a rack. The widest is the distance, since the shortest line between two segments is square
// to one of them or joins two ends.
pub fn Course.distance(self, edge: Segment) -> Distance {
  in_any_direction = max(edge.distance(@start) - @length, 0)
  heading = @heading else return in_any_direction
  end = Axis {
    east: @length.units * heading.east / whole_step,
    north: @length.units * heading.north / whole_step,
  }

  to_first = axis_between(@start, edge.from)
  to_second = axis_between(@start, edge.to)
  axes = [
    axis_between(edge.from, edge.to).turned(),
    Axis { east: heading.east / 500, north: heading.north / 500 }.turned(),
    to_first,
    to_second,
    Axis { east: to_first.east - end.east, north: to_first.north - end.north },
    Axis { east: to_second.east - end.east, north: to_second.north - end.north },
  ]

  var widest: Distance = in_any_direction
  for axis in axes { widest = max(widest, @gap(heading, edge, axis.stretched())) }
  widest
}

// How far apart the course and the edge are along the axis, rounded down, or 0 if they overlap.
fn Course.gap(self, heading: Heading, edge: Segment, axis: Axis) -> Distance {
  first = axis.dot(axis_between(@start, edge.from))
  second = axis.dot(axis_between(@start, edge.to))
  along = i128(axis.east) * heading.east + i128(axis.north) * heading.north

  // The edge may be ahead of the start or behind it.
  (lead, approach) = if first > 0 {
    (min(first, second), along)
  } else {
    (-max(first, second), -along)
  }

  doubt = tolerance(heading) * (axis.east.abs() + axis.north.abs())
  closed = (max(approach + doubt, 0) * @length.units + whole_step - 1) / whole_step
  left = lead - closed
  if left <= 0 { return 0 }
  Feet.units(Int(left * left / axis.dot(axis)).isqrt())
}
