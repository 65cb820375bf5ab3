// Why a feature's distance in calm air limits its distance in a wind.
part of site

// No wind is worse than one from any direction, which takes off exactly its drift.
pub proof fn Feature.drift_bounds_distance(self, limit: Int, course: Course) {
  require limit > 0

  spec is_in_reach = @comes_within(limit + course.length.units, course.start)
  claim if @is_near_course(limit, course) { is_in_reach }
  claim if course.heading is none and is_in_reach { @is_near_course(limit, course) }

  reach = limit + course.length.units

  prove every i in 0..@edge_count() {
    edge = geometry.edge_from(@points, i)
    is_close = course.distance(edge).units < limit
    if is_near(edge, course.start, reach) {
      is_close or course.heading is not none
    } else {
      not is_close
    }
  } by {
    winds.drift_bounds_distance(course, geometry.edge_from(@points, i), limit)
  }
}
