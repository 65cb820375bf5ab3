// What fallout has to stay away from, and the winds that may carry it there.
import ./fallout { PlanCoordinate }
import ./geometry { Distance, Feet, Point, Segment, is_inside, is_near }
import ./winds { Course, Wind }

part proofs/site

pub table Kind | noun: Str        | min_points: Int | is_area: Bool {
  spectators   | "spectator line" | 2               | false
  building     | "building"       | 3               | true
  crowd        | "crowd area"     | 3               | true
}

// One word that can be printed, and read back from a plan.
pub type Name = Text where is_name(it)

pub fn is_name(word: Str) -> Bool {
  not word.is_empty()
    and word.bytes.all(byte => byte > ' ' and byte != '#')
    and not word.chars.any(char => char.is_unsafe_to_print())
}

// A spectator line runs through its points. A building or a crowd area has them as its corners.
pub data Feature { kind: Kind, name: Name, points: List<Point> }
  where points.size >= kind.min_points, not name.has(','), points.all(point => is_on_plan(point))

fn is_on_plan(point: Point) -> Bool {
  PlanCoordinate.of(point.x) is not none and PlanCoordinate.of(point.y) is not none
}

// With no separation at all, a rack could stand on a spectator line.
pub type Separation = Feet where 0.01 <= it <= 10_000_000

pub data Site { separation: Separation, features: List<Feature>, winds: List<Wind> = [] }

// Whether the feature is a spectator line, and no crowd area has its name. Nothing then shows which
// side of it people stand on.
pub spec fn Site.lacks_crowd_for(self, line: Feature) -> Bool {
  line.kind is :spectators
    and not any area in @features { area.kind is :crowd and area.name == line.name }
}

pub spec fn Site.shows_every_crowd(self) -> Bool {
  every feature in @features { not @lacks_crowd_for(feature) }
}

// The name of the first spectator line that lacks a crowd area, if any.
pub fn Site.line_without_crowd(self) -> Name? {
  claim (result is none) == @shows_every_crowd()
  claim if result is some(name) {
    any i, line in @features {
      line.name == name
        and @lacks_crowd_for(line)
        and every j in 0..i { not @lacks_crowd_for(@features[j]) }
    }
  }

  crowds = Set.of(@features.filter(area => area.kind is :crowd).map(area => area.name))
  @features.first_where(line => line.kind is :spectators and not crowds.has(line.name))?.name
}

// Claims don't use the table's column for this, so that they'd show a slip in it.
pub spec fn Feature.has_outline(self) -> Bool { @kind is :building | :crowd }

// An edge joins each point to the next, and an outline has one more from the last to the first.
pub spec fn Feature.edge_count(self) -> Int {
  if @has_outline() { @points.size } else { @points.size - 1 }
}

// Whether any part of the line or the outline is less than `limit` hundredths of a foot away.
pub spec fn Feature.comes_within(self, limit: Int, point: Point) -> Bool {
  last = @points.size - 1
  (any i in 0..last {
    is_near(Segment { from: @points[i], to: @points[i + 1] }, point, limit)
  }) or (@has_outline() and is_near(Segment { from: @points[last], to: @points[0] }, point, limit))
}

// Whether a straight path crosses or touches the line or the outline.
pub spec fn Feature.is_in_the_way(self, path: Segment) -> Bool {
  any i in 0..@edge_count() { geometry.meets(geometry.edge_from(@points, i), path) }
}

// The distance from `point` to the line or the outline, rounded down.
pub fn Feature.distance(self, point: Point) -> Distance {
  claim every limit: Int { @comes_within(limit, point) == (result.units < limit) }

  @edges().map(edge => edge.distance(point)).min() else panic("a feature has an edge")
}

// Whether any part of it is less than `limit` hundredths of a foot from the course, as that's
// measured. `Course.distance` claims how its measure relates to the true distance.
pub spec fn Feature.is_near_course(self, limit: Int, course: Course) -> Bool {
  any i in 0..@edge_count() {
    course.distance(geometry.edge_from(@points, i)).units < limit
  }
}

// The least distance from anywhere on the course, rounded down.
pub fn Feature.distance_from(self, course: Course) -> Distance {
  claim every limit: Int { @is_near_course(limit, course) == (result.units < limit) }

  edges = @edges()
  var least = @distance(course.start)
  for i, edge in edges {
    invariant every j in 0..i { least <= course.distance(edges[j]) }
    invariant any j in 0..edges.size { least >= course.distance(edges[j]) }

    // Most edges are too far away for the wind to make them the nearest.
    if edge.distance(course.start) - course.length < least {
      least = min(least, course.distance(edge))
    }
  }

  least
}

fn Feature.edges(self) -> List<Segment> {
  claim result.size == @edge_count()
  claim every i, edge in result { edge == geometry.edge_from(@points, i) }

  if @kind.is_area { geometry.outline(@points) } else { geometry.path(@points) }
}

pub spec fn Feature.is_area_around(self, point: Point) -> Bool {
  @has_outline() and is_inside(@points, point)
}

pub fn Feature.encloses(self, point: Point) -> Bool {
  claim result == @is_area_around(point)

  @kind.is_area and geometry.surrounds(geometry.outline(@points), point)
}
