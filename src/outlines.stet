// Which outlines a building or a crowd area may have. One that crosses or touches itself is likely
// to have its corners out of order, and then its inside isn't what the designer meant.
import ./geometry { Point, Segment, meets, meets_before_end, wall_from }

// A point that's repeated straight after itself counts once, as does the first repeated at the end.
pub spec fn corners_of(points: [Point]) -> [Point] {
  kept = points.deduped()
  if kept.size > 1 and kept[kept.size - 1] == kept[0] { kept[..kept.size - 1] } else { kept }
}

// Whether two sides share no point, apart from their common corner if they're neighbors.
pub spec fn keep_apart(corners: [Point], i: Int, j: Int) -> Bool {
  require 0 <= i < j < corners.size

  earlier = wall_from(corners, i)
  later = wall_from(corners, j)
  if j == i + 1 { return not meets_before_end(earlier, later) }
  if i == 0 and j == corners.size - 1 { return not meets_before_end(later, earlier) }
  not meets(earlier, later)
}

pub spec fn is_simple(points: [Point]) -> Bool {
  corners = corners_of(points)
  corners.size >= 3 and every j in 0..corners.size {
    every i in 0..j { keep_apart(corners, i, j) }
  }
}

pub fn is_allowed(points: [Point]) -> Bool {
  claim result == is_simple(points)

  corners = without_repeats(points)
  if corners.size < 3 { return false }

  sides = geometry.outline(corners)
  run_size = sides.size.isqrt()
  var start = 0
  while start < sides.size {
    invariant every j in 0..sides.size {
      every i in 0..min(start, j) { keep_apart(corners, i, j) }
    }

    end = min(start + run_size, sides.size)
    if run_clashes(sides, start, end) { return false }
    start = end
  }

  true
}

// Whether any side from `start` up to `end` clashes with a later one. A traced outline has too many
// sides to try every pair, but most of them lie outside the bounds of any short run.
fn run_clashes(sides: [Segment], start: Int, end: Int) -> Bool {
  require 0 <= start < end <= sides.size
  proved require every i, side in sides {
    side.to == sides[if i + 1 < sides.size { i + 1 } else { 0 }].from
  }

  claim result == any j in start..sides.size {
    any i in start..min(end, j) { sides_clash(sides, i, j) }
  }

  bounds = geometry.bounds_around(sides[start..end])
  for j in start..sides.size {
    invariant every done in start..j {
      every i in start..min(end, done) { not sides_clash(sides, i, done) }
    }

    // Neighbors share a corner, so their bounds overlap too.
    prove every i in start..min(end, j) {
      if sides_clash(sides, i, j) { bounds.overlaps(sides[j].bounds()) }
    } by {
      prove bounds.contains(sides[i].bounds())
    }

    if not bounds.overlaps(sides[j].bounds()) { continue }
    for i in start..min(end, j) {
      if sides_clash(sides, i, j) { return true }
    }
  }

  false
}

fn without_repeats(points: [Point]) -> List<Point> {
  claim result == corners_of(points)
  claim if result.size > 1 {
    every i in 0..result.size { wall_from(result, i).from != wall_from(result, i).to }
  }

  var corners = copy points
  corners.dedup()
  if corners.size > 1 and corners.last() == corners.first() { _ = corners.pop() }
  corners
}

fn sides_clash(sides: [Segment], i: Int, j: Int) -> Bool {
  require 0 <= i < j < sides.size

  if j == i + 1 { return sides[i].is_retraced_by(sides[j]) }
  if i == 0 and j == sides.size - 1 { return sides[j].is_retraced_by(sides[i]) }
  sides[i].touches(sides[j])
}
