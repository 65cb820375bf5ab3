// Which outlines a building or a crowd area may have. One that crosses or touches itself is likely
// to have its corners out of order, and then its inside isn't what the designer meant.
import ./geometry { Point, Segment, meets, meets_before_end, edge_from }

// A point that's repeated straight after itself counts once, as does the first repeated at the end.
pub spec fn corners_of(points: [Point]) -> [Point] {
  kept = points.deduped()
  if kept.size > 1 and kept[kept.size - 1] == kept[0] { kept[..kept.size - 1] } else { kept }
}

// Whether two edges share no point, apart from their common corner if they're neighbors.
pub spec fn keep_apart(corners: [Point], i: Int, j: Int) -> Bool {
  require 0 <= i < j < corners.size

  earlier = edge_from(corners, i)
  later = edge_from(corners, j)
  if j == i + 1 { return not meets_before_end(earlier, later) }
  if i == 0 and j == corners.size - 1 { return not meets_before_end(later, earlier) }
  not meets(earlier, later)
}

pub spec fn is_simple(points: [Point]) -> Bool {
  corners = corners_of(points)
  corners.size >= 3 and every j in 0..corners.size {
    every i in 0..j { keep_apart(corners, i, j) }
  }
}

pub fn is_allowed(points: [Point]) -> Bool {
  claim result == is_simple(points)

  corners = without_repeats(points)
  if corners.size < 3 { return false }

  edges = geometry.outline(corners)
  run_size = edges.size.isqrt()
  var start = 0
  while start < edges.size {
    invariant every j in 0..edges.size {
      every i in 0..min(start, j) { keep_apart(corners, i, j) }
    }

    end = min(start + run_size, edges.size)
    if run_clashes(edges, start, end) { return false }
    start = end
  }

  true
}

// Whether any edge from `start` up to `end` clashes with a later one. A traced outline has too many
// edges to try every pair, but most of them lie outside the bounds of any short run.
fn run_clashes(edges: [Segment], start: Int, end: Int) -> Bool {
  require 0 <= start < end <= edges.size
  proved require every i, edge in edges {
    edge.to == edges[if i + 1 < edges.size { i + 1 } else { 0 }].from
  }

  claim result == any j in start..edges.size {
    any i in start..min(end, j) { edges_clash(edges, i, j) }
  }

  bounds = geometry.bounds_around(edges[start..end])
  for j in start..edges.size {
    invariant every done in start..j {
      every i in start..min(end, done) { not edges_clash(edges, i, done) }
    }

    // Neighbors share a corner, so their bounds overlap too.
    prove every i in start..min(end, j) {
      if edges_clash(edges, i, j) { bounds.overlaps(edges[j].bounds()) }
    } by {
      prove bounds.contains(edges[i].bounds())
    }

    if not bounds.overlaps(edges[j].bounds()) { continue }
    for i in start..min(end, j) {
      if edges_clash(edges, i, j) { return true }
    }
  }

  false
}

fn without_repeats(points: [Point]) -> List<Point> {
  claim result == corners_of(points)
  claim if result.size > 1 {
    every i in 0..result.size { edge_from(result, i).from != edge_from(result, i).to }
  }

  var corners = copy points
  corners.dedup()
  if corners.size > 1 and corners.last() == corners.first() { _ = corners.pop() }
  corners
}

fn edges_clash(edges: [Segment], i: Int, j: Int) -> Bool {
  require 0 <= i < j < edges.size

  if j == i + 1 { return edges[i].is_retraced_by(edges[j]) }
  if i == 0 and j == edges.size - 1 { return edges[j].is_retraced_by(edges[i]) }
  edges[i].touches(edges[j])
}
