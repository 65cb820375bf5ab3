// Why cross products and bounds tell whether two segments meet.
part of geometry

// A weighted mean lies between its two numbers, so ranges that have equal means overlap.
proof fn equal_means_overlap(
  a0: Int,
  a1: Int,
  b0: Int,
  b1: Int,
  part: Int,
  other: Int,
  whole: Int,
) {
  require whole > 0, 0 <= part <= whole, 0 <= other <= whole
  require a0 * (whole - part) + a1 * part == b0 * (whole - other) + b1 * other
  claim min(a0, a1) <= max(b0, b1) and min(b0, b1) <= max(a0, a1)
}

// The spot where they meet is within the bounds of both, and on the line through `b`.
proof fn meeting_straddles(a: Segment, along_a: Fraction, b: Segment, along_b: Fraction) {
  require meets_at(a, along_a, b, along_b)
  claim a.bounds().overlaps(b.bounds()) and a.straddles(b)

  Fraction { part, whole } = along_a
  other = along_b.part
  equal_means_overlap(
    a.from.x.units, a.to.x.units, b.from.x.units, b.to.x.units, part, other, whole,
  )
  equal_means_overlap(
    a.from.y.units, a.to.y.units, b.from.y.units, b.to.y.units, part, other, whole,
  )
  start = cross(b.from, b.to, a.from)
  end = cross(b.from, b.to, a.to)
  equal_means_overlap(start, end, 0, 0, part, other, whole)
}

// Whether a point that's in line with the segment is between its ends.
spec fn spans(segment: Segment, point: Point) -> Bool {
  Segment { from, to } = segment
  point == from
    or (from.x != to.x and segment.bounds().west <= point.x <= segment.bounds().east)
    or (from.y != to.y and segment.bounds().south <= point.y <= segment.bounds().north)
}

// How far along the segment such a point is.
spec fn spot_of(segment: Segment, point: Point) -> Fraction {
  Segment { from, to } = segment
  if point == from { return Fraction { part: 0, whole: 1 } }
  if from.x != to.x and segment.bounds().west <= point.x <= segment.bounds().east {
    Fraction {
      part: (point.x.units - from.x.units).abs(),
      whole: (to.x.units - from.x.units).abs(),
    }
  } else {
    Fraction {
      part: (point.y.units - from.y.units).abs(),
      whole: (to.y.units - from.y.units).abs(),
    }
  }
}

spec fn is_spot_at(segment: Segment, along: Fraction, point: Point) -> Bool {
  Segment { from, to } = segment
  Fraction { part, whole } = along
  whole > 0
    and 0 <= part <= whole
    and from.x.units * (whole - part) + to.x.units * part == point.x.units * whole
    and from.y.units * (whole - part) + to.y.units * part == point.y.units * whole
}

proof fn spanned_is_on_segment(segment: Segment, point: Point) {
  require cross(segment.from, segment.to, point) == 0, spans(segment, point)
  claim is_spot_at(segment, spot_of(segment, point), point)
}

proof fn spanned_end_meets(a: Segment, b: Segment, end: Point) {
  require end == b.from or end == b.to
  require cross(a.from, a.to, end) == 0, spans(a, end)
  claim meets(a, b) and meets(b, a)
  claim if end != a.to { meets_before_end(a, b) }

  spanned_is_on_segment(a, end)
  along_a = spot_of(a, end)
  along_b = Fraction { ..along_a, part: if end == b.from { 0 } else { along_a.whole } }
  prove meets_at(a, along_a, b, along_b) and meets_at(b, along_b, a, along_a)
}

proof fn straddlers_meet(a: Segment, b: Segment) {
  require a.bounds().overlaps(b.bounds()), a.straddles(b), b.straddles(a)
  claim meets(a, b)

  if cross(a.from, a.to, b.from) != cross(a.from, a.to, b.to) {
    straddling_meet(a, b)
  } else {
    // They're in line, so one has an end on the other.
    prove cross(b.from, b.to, a.from) == cross(b.from, b.to, a.to)
    if spans(a, b.from) {
      spanned_end_meets(a, b, b.from)
    } else if spans(a, b.to) {
      spanned_end_meets(a, b, b.to)
    } else {
      spanned_end_meets(b, a, a.from)
    }
  }
}

proof fn meeting_is_straddling(a: Segment, b: Segment) {
  spec is_straddling = a.bounds().overlaps(b.bounds()) and a.straddles(b) and b.straddles(a)
  claim meets(a, b) == is_straddling

  if is_straddling {
    straddlers_meet(a, b)
  } else {
    prove every along_a: Fraction {
      every along_b: Fraction { not meets_at(a, along_a, b, along_b) }
    } by {
      if meets_at(a, along_a, b, along_b) {
        meeting_straddles(a, along_a, b, along_b)
        meeting_straddles(b, along_b, a, along_a)
      }
    }
  }
}

// Steps whose positive multiples are equal point the same way.
proof fn multiples_are_parallel(back: Step, back_scale: Int, on: Step, on_scale: Int) {
  require back.east != 0 or back.north != 0, back_scale > 0, on_scale >= 0
  require back.east * back_scale == on.east * on_scale
  require back.north * back_scale == on.north * on_scale
  claim back.east * on.north == back.north * on.east
  claim back.east * on.east + back.north * on.north > 0
}

spec fn step_between(from: Point, to: Point) -> Step {
  Step { east: to.x.units - from.x.units, north: to.y.units - from.y.units }
}

proof fn retracing_is_turning_back(a: Segment, b: Segment) {
  require a.from != a.to, a.to == b.from

  spec turns_back = cross(a.to, a.from, b.to) == 0 and dot(a.to, a.from, b.to) > 0
  claim meets_before_end(a, b) == turns_back

  if turns_back {
    // The shorter segment ends on the longer.
    if spans(a, b.to) {
      spanned_end_meets(a, b, b.to)
    } else {
      spanned_is_on_segment(b, a.from)
      along_b = spot_of(b, a.from)
      prove meets_at(a, Fraction { ..along_b, part: 0 }, b, along_b)
    }
  } else {
    prove every along_a: Fraction {
      every along_b: Fraction {
        not (meets_at(a, along_a, b, along_b) and along_a.part < along_a.whole)
      }
    } by {
      if meets_at(a, along_a, b, along_b) and along_a.part < along_a.whole {
        multiples_are_parallel(
          step_between(a.to, a.from),
          along_a.whole - along_a.part,
          step_between(a.to, b.to),
          along_b.part,
        )
      }
    }
  }
}
