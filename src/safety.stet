// Decides whether a rack passes.
import ./calibers { Caliber }
import ./fallout { Circle, Setup }
import ./geometry { Feet, Point, Segment }
import ./site { Feature, Kind, Separation, Site }
import ./winds { Mph, Speed, Wind, top_speed }

part proofs/safety

// `wind` is none if the shortfall is at its worst in calm air.
pub type Fault = too_steep | too_close(kind: Kind, name: Text, shortfall: Feet, wind: Wind?)

// Whether the circle's edge is at least `separation` from every part of the feature, and the
// circle isn't inside it.
pub spec fn keeps_clear(circle: Circle, feature: Feature, separation: Feet) -> Bool {
  not feature.comes_within(circle.radius.units + separation.units, circle.center)
    and not feature.is_area_around(circle.center)
}

// Whether the rack's circle keeps clear of the feature in calm air, and in each of the site's
// winds.
pub spec fn always_keeps_clear(setup: Setup, feature: Feature, site: Site) -> Bool {
  circle = fallout.circle(setup)
  keeps_clear(circle, feature, site.separation) and every wind in site.winds {
    clearance_in(wind, circle, setup.caliber, feature) >= site.separation
  }
}

// What it means for a rack to pass.
pub spec fn is_safe(setup: Setup, site: Site) -> Bool {
  setup.angle <= setup.caliber.max_angle
    and every feature in site.features { always_keeps_clear(setup, feature, site) }
}

// Whether `gap` is the distance from the circle's center to the feature, rounded down to 0.01 ft,
// less the radius. Inside an area that distance counts as negative.
pub spec fn is_clearance(circle: Circle, feature: Feature, gap: Int) -> Bool {
  reach = circle.radius.units + gap
  distance = if feature.is_area_around(circle.center) { -reach } else { reach }
  not feature.comes_within(distance, circle.center)
    and feature.comes_within(distance + 1, circle.center)
}

// Whether `gap` is the least clearance among calm and the winds, and `blamed` gives it. Ties go to
// calm, and then to the earlier wind.
pub spec fn is_worst(
  circle: Circle,
  caliber: Caliber,
  feature: Feature,
  all: [Wind],
  gap: Int,
  blamed: Wind?,
) -> Bool {
  gaps = all.map(wind => clearance_in(wind, circle, caliber, feature).units)
  gaps.all(other => other >= gap)
    and if blamed is some(wind) {
      gap < clearance(circle, feature).units and any i in 0..all.size {
        all[i] == wind and gaps[i] == gap and every j in 0..i { gaps[j] > gap }
      }
    } else {
      is_clearance(circle, feature, gap)
    }
}

// Whether the fault names the feature, and says how far the circle is from keeping clear of it.
pub spec fn is_shortfall(fault: Fault, setup: Setup, feature: Feature, site: Site) -> Bool {
  :too_close(kind, name, shortfall, wind) = fault else return false
  gap = site.separation.units - shortfall.units
  kind == feature.kind
    and name == feature.name
    and shortfall > 0
    and is_worst(fallout.circle(setup), setup.caliber, feature, site.winds, gap, wind)
}

// The gap from the circle's edge to the feature, which is negative if they overlap. A circle that's
// centered in an area has to reach its outline before it starts to get clear.
pub fn clearance(circle: Circle, feature: Feature) -> Feet {
  claim is_clearance(circle, feature, result.units)
  claim every limit: Int {
    if limit > 0 and circle.radius >= 0 {
      (circle.radius.units + result.units < limit)
        == (feature.comes_within(limit, circle.center) or feature.is_area_around(circle.center))
    }
  }

  distance = feature.distance(circle.center)
  if feature.encloses(circle.center) { -distance - circle.radius } else { distance - circle.radius }
}

// The least gap anywhere that the wind may carry the circle. If the center starts inside an area,
// its calm clearance is always as bad as this or worse.
pub fn clearance_in(wind: Wind, circle: Circle, caliber: Caliber, feature: Feature) -> Feet {
  feature.distance_from(wind.course(circle.center, caliber)) - circle.radius
}

// `wind` is none for calm air.
pub data Worst { clearance: Feet, wind: Wind? }

fn worst_case(
  circle: Circle,
  caliber: Caliber,
  feature: Feature,
  calm: Feet,
  all: [Wind],
) -> Worst {
  proved require calm == clearance(circle, feature)
  claim is_worst(circle, caliber, feature, all, result.clearance.units, result.wind)

  var worst = Worst { clearance: calm, wind: none }
  for wind in all {
    gap = clearance_in(wind, circle, caliber, feature)
    if gap < worst.clearance { worst = Worst { clearance: gap, wind } }
  }

  worst
}

// Every reason that the rack fails.
pub fn faults(setup: Setup, site: Site) -> List<Fault> {
  claim result.is_empty() == is_safe(setup, site)
  claim result.has(:too_steep) == (setup.angle > setup.caliber.max_angle)

  // Each feature that's too close has its shortfall, and there are no others.
  claim every feature in site.features {
    always_keeps_clear(setup, feature, site)
      or any fault in result { is_shortfall(fault, setup, feature, site) }
  }

  claim every fault in result {
    fault is :too_steep
      or any feature in site.features { is_shortfall(fault, setup, feature, site) }
  }

  var found = List<Fault>()
  if setup.angle > setup.caliber.max_angle { found.push(:too_steep) }

  circle = fallout.circle(setup)
  reach = winds.longest_drift(setup.caliber, site.winds)
  for feature in site.features {
    // Measuring in a wind is slow, and most features are too far away for any wind to matter.
    calm = clearance(circle, feature)
    if calm - reach >= site.separation { continue }

    worst = worst_case(circle, setup.caliber, feature, calm, site.winds)
    shortfall = site.separation - worst.clearance
    if shortfall > 0 {
      found.push(:too_close(feature.kind, feature.name, shortfall, worst.wind))
    }
  }

  found
}

// The position among the site's features of the first with the least clearance, and its worst case.
pub fn nearest(circle: Circle, caliber: Caliber, site: Site) -> (Int, Worst) {
  calm = site.features.map(feature => clearance(circle, feature))
  least = calm.min() else panic("a plan has a spectator line or a crowd area")
  reach = winds.longest_drift(caliber, site.winds)
  var cases = List<(Int, Worst)>()
  for i, feature in site.features {
    if calm[i] - reach <= least {
      cases.push((i, worst_case(circle, caliber, feature, calm[i], site.winds)))
    }
  }

  cases.min_by(((_, worst)) => worst.clearance) else panic("the nearest in calm air is among them")
}

// The site as it would be if its only wind were from any direction.
pub spec fn in_any_wind(site: Site, speed: Speed) -> Site {
  Site { ..site, winds: [Wind { from: none, speed }] }
}

// The highest whole speed, in mph, at which the rack would pass in a wind from any direction.
pub fn wind_limit(setup: Setup, site: Site) -> Int {
  proved require is_safe(setup, site)
  claim 0 <= result <= top_speed
  claim every speed: Speed {
    if speed.units <= 100 * result { is_safe(setup, in_any_wind(site, speed)) }
  }

  claim every speed: Speed {
    if speed.units >= 100 * (result + 1) { not is_safe(setup, in_any_wind(site, speed)) }
  }

  circle = fallout.circle(setup)
  per_mph = winds.drift(setup.caliber, 1)
  var limit = top_speed
  for feature in site.features {
    spare = clearance(circle, feature) - site.separation
    limit = min(limit, spare.units / per_mph.units)
  }

  limit
}

// The harm that must never happen: none of a passing rack's fallout lands near the spectators, or
// near or in a crowd area or a building.
pub proof fn fallout_lands_clear(setup: Setup, site: Site, feature: Feature, spot: Point) {
  require faults(setup, site).is_empty(), site.features.has(feature)
  require fallout.circle(setup).covers(spot)
  claim not feature.comes_within(site.separation.units, spot)
  claim not feature.is_area_around(spot)

  whole_circle_is_clear(fallout.circle(setup), feature, site.separation, spot)
}

// Nor does the rack itself stand there, or fire over them to a circle on their far side.
pub proof fn never_fires_over(setup: Setup, site: Site, feature: Feature, circle: Circle) {
  require faults(setup, site).is_empty(), site.features.has(feature)
  require circle == fallout.circle(setup)

  spec flight = Segment { from: circle.center, to: setup.position() }
  claim not feature.comes_within(site.separation.units, setup.position())
  claim not feature.is_area_around(setup.position()) and not feature.is_in_the_way(flight)

  whole_circle_is_clear(circle, feature, site.separation, setup.position())
}
