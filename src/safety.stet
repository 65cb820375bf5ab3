// Decides whether a rack passes.
import ./fallout { Circle, Setup }
import ./geometry { Feet }
import ./site { Feature, Kind, Site }

pub type Fault = too_steep | too_close(kind: Kind, name: Text, shortfall: Feet)

// Whether the circle's edge is at least `separation` from every part of the feature, and the
// circle isn't inside it.
pub spec fn keeps_clear(circle: Circle, feature: Feature, separation: Feet) -> Bool {
  not feature.comes_within(circle.radius.units + separation.units, circle.center)
    and not feature.is_building_around(circle.center)
}

// What it means for a rack to pass.
pub spec fn is_safe(setup: Setup, site: Site) -> Bool {
  setup.angle <= setup.caliber.max_angle and every feature in site.features {
    keeps_clear(fallout.circle(setup), feature, site.separation)
  }
}

// The gap from the circle's edge to the feature, which is negative if they overlap. A circle that's
// centered in a building has to reach a wall before it starts to get clear.
pub fn clearance(circle: Circle, feature: Feature) -> Feet {
  distance = feature.distance(circle.center)
  if feature.encloses(circle.center) { -distance - circle.radius } else { distance - circle.radius }
}

// Every reason that the rack fails.
pub fn faults(setup: Setup, site: Site) -> List<Fault> {
  claim result.is_empty() == is_safe(setup, site)

  var found = List<Fault>()
  if setup.angle > setup.caliber.max_angle { found.push(:too_steep) }

  circle = fallout.circle(setup)
  for feature in site.features {
    shortfall = site.separation - clearance(circle, feature)
    if shortfall > 0 {
      found.push(:too_close(feature.kind, feature.name, shortfall))
    }
  }

  found
}
