// What it means for a rack to pass. Only claims use this, and checking.stet is proved to follow it.
//
// To audit it, read `is_safe` and the three specs below it. They rest on `fallout.circle`,
// `Wind.course`, and the specs of distance and of an area's inside in site.stet and geometry.stet.
import ./calibers { Caliber }
import ./fallout { Circle, Setup }
import ./geometry { Feet }
import ./site { Feature, Site }
import ./winds { Wind }

pub spec fn is_safe(setup: Setup, site: Site) -> Bool {
  setup.angle <= setup.caliber.max_angle
    and every feature in site.features { always_keeps_clear(setup, feature, site) }
}

// Whether the rack's circle keeps clear of the feature in calm air, and in each of the winds.
pub spec fn always_keeps_clear(setup: Setup, feature: Feature, site: Site) -> Bool {
  opaque
  circle = fallout.circle(setup)
  keeps_clear(circle, feature, site.separation) and every wind in site.winds {
    not blows_within(site.separation.units, wind, circle, setup.caliber, feature)
  }
}

// Whether the circle's edge is at least `separation` from every part of the feature, and the
// circle isn't inside it.
pub spec fn keeps_clear(circle: Circle, feature: Feature, separation: Feet) -> Bool {
  not feature.comes_within(circle.radius.units + separation.units, circle.center)
    and not feature.is_area_around(circle.center)
}

// Whether the wind may carry the circle's edge to less than `gap` from the feature.
pub spec fn blows_within(
  gap: Int,
  wind: Wind,
  circle: Circle,
  caliber: Caliber,
  feature: Feature,
) -> Bool {
  feature.is_near_course(circle.radius.units + gap, wind.course(circle.center, caliber))
}
