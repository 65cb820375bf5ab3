// Why a calm clearance tells whether a rack is too close, and whether any wind can matter.
part of checking

// Whether the feature is around the center, or within a limit of it, exactly when that limit is
// beyond the radius and `gap`.
pub spec fn divides_near_from_far(circle: Circle, feature: Feature, gap: Int) -> Bool {
  every limit: Int {
    if limit > 0 and circle.radius >= 0 {
      (circle.radius.units + gap < limit)
        == (feature.comes_within(limit, circle.center) or feature.is_area_around(circle.center))
    }
  }
}

proof fn out_of_reach(setup: Setup, feature: Feature, site: Site, reach: Feet) {
  spec circle = fallout.circle(setup)

  require reach >= 0, every wind in site.winds { winds.drift(setup.caliber, wind.speed) <= reach }
  require not feature.is_area_around(circle.center)
  require every limit: Int {
    if limit <= circle.radius.units + site.separation.units + reach.units {
      not feature.comes_within(limit, circle.center)
    }
  }

  claim always_keeps_clear(setup, feature, site)

  prove every wind in site.winds {
    not blows_within(site.separation.units, wind, circle, setup.caliber, feature)
  } by {
    feature.drift_bounds_distance(
      circle.radius.units + site.separation.units,
      wind.course(circle.center, setup.caliber),
    )
  }
}
