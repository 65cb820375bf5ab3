// What a designer can rely on when `faults` finds none. These are the headline proofs. They speak
// of where fallout lands, and not of `is_safe`, so that a slip in that rule would show here.
part of checking

import ./geometry { Point, Segment, Step }
import ./winds { Move }

// The harm that must never happen: none of a passing rack's fallout lands near the spectators, or
// near or in a crowd area or a building.
pub proof fn fallout_lands_clear(setup: Setup, site: Site, feature: Feature, spot: Point) {
  require faults(setup, site).is_empty(), site.features.has(feature)
  require fallout.circle(setup).covers(spot)
  claim not feature.comes_within(site.separation.units, spot)
  claim not feature.is_area_around(spot)

  whole_circle_is_clear(fallout.circle(setup), feature, site.separation, spot)
}

// Nor does the rack itself stand there, or fire over them to a circle on their far side.
pub proof fn never_fires_over(setup: Setup, site: Site, feature: Feature, circle: Circle) {
  require faults(setup, site).is_empty(), site.features.has(feature)
  require circle == fallout.circle(setup)

  spec flight = Segment { from: circle.center, to: setup.position() }
  claim not feature.comes_within(site.separation.units, setup.position())
  claim not feature.is_area_around(setup.position()) and not feature.is_in_the_way(flight)

  whole_circle_is_clear(circle, feature, site.separation, setup.position())
}

// The step from the circle's center, once it has made the move, to `spot`, scaled by `move.whole`.
pub spec fn step_from_moved(circle: Circle, move: Move, spot: Point) -> Step {
  Step {
    east: (spot.x.units - circle.center.x.units) * move.whole - move.east,
    north: (spot.y.units - circle.center.y.units) * move.whole - move.north,
  }
}

pub spec fn covers_after(circle: Circle, move: Move, spot: Point) -> Bool {
  radius = circle.radius.units * move.whole
  circle.radius >= 0 and step_from_moved(circle, move, spot).squared() <= radius * radius
}

// Nor does its fallout land there in any of the site's winds, however far that wind has dropped.
pub proof fn fallout_is_carried_clear(
  setup: Setup,
  site: Site,
  feature: Feature,
  wind: Wind,
  move: Move,
  spot: Point,
) {
  spec circle = fallout.circle(setup)
  spec course = wind.course(circle.center, setup.caliber)

  require faults(setup, site).is_empty(), site.features.has(feature), site.winds.has(wind)
  require course.allows(move), covers_after(circle, move, spot)

  claim not feature.comes_within(site.separation.units, spot)
  claim not feature.is_area_around(spot)

  prove always_keeps_clear(setup, feature, site)
  moved_circle_is_clear(circle, course, move, feature, site.separation, spot)
}

// Adding a wind, wherever it's put among the others, never makes a failing rack pass.
pub proof fn winds_never_help(setup: Setup, site: Site, more: List<Wind>) {
  require every wind in site.winds { more.has(wind) }
  claim if not faults(setup, site).is_empty() {
    not faults(setup, Site { ..site, winds: more }).is_empty()
  }
}
