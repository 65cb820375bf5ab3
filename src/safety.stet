// Decides whether a rack passes.
import ./calibers { Caliber }
import ./fallout { Circle, Setup }
import ./geometry { Feet, Point, Segment, Step }
import ./site { Feature, Kind, Separation, Site }
import ./winds { Course, Move, Wind, top_speed }

part proofs/safety, proofs/limits, proofs/carried

// `wind` is none if the shortfall is at its worst in calm air.
pub type Fault = too_steep | too_close(kind: Kind, name: Text, shortfall: Feet, wind: Wind?)

// Whether the circle's edge is at least `separation` from every part of the feature, and the
// circle isn't inside it.
pub spec fn keeps_clear(circle: Circle, feature: Feature, separation: Feet) -> Bool {
  not feature.comes_within(circle.radius.units + separation.units, circle.center)
    and not feature.is_area_around(circle.center)
}

// Whether the wind may carry the circle's edge to less than `gap` from the feature.
pub spec fn blows_within(
  gap: Int,
  wind: Wind,
  circle: Circle,
  caliber: Caliber,
  feature: Feature,
) -> Bool {
  feature.is_near_course(circle.radius.units + gap, wind.course(circle.center, caliber))
}

// Whether the rack's circle keeps clear of the feature in calm air, and in each of the winds.
pub spec fn always_keeps_clear(setup: Setup, feature: Feature, site: Site) -> Bool {
  opaque
  circle = fallout.circle(setup)
  keeps_clear(circle, feature, site.separation) and every wind in site.winds {
    not blows_within(site.separation.units, wind, circle, setup.caliber, feature)
  }
}

// What it means for a rack to pass.
pub spec fn is_safe(setup: Setup, site: Site) -> Bool {
  setup.angle <= setup.caliber.max_angle
    and every feature in site.features { always_keeps_clear(setup, feature, site) }
}

// Whether `gap` is the distance from the circle's center to the feature, rounded down to 0.01 ft,
// less the radius. Inside an area that distance counts as negative.
pub spec fn is_clearance(circle: Circle, feature: Feature, gap: Int) -> Bool {
  reach = circle.radius.units + gap
  distance = if feature.is_area_around(circle.center) { -reach } else { reach }
  not feature.comes_within(distance, circle.center)
    and feature.comes_within(distance + 1, circle.center)
}

// Whether the feature is around the center, or within a limit of it, exactly when that limit is
// beyond the radius and `gap`.
pub spec fn divides_near_from_far(circle: Circle, feature: Feature, gap: Int) -> Bool {
  every limit: Int {
    if limit > 0 and circle.radius >= 0 {
      (circle.radius.units + gap < limit)
        == (feature.comes_within(limit, circle.center) or feature.is_area_around(circle.center))
    }
  }
}

// Whether `gap` is the least clearance among calm and the winds, and `blamed` gives it. Ties go to
// calm, and then to the earlier wind.
pub spec fn is_worst(
  circle: Circle,
  caliber: Caliber,
  feature: Feature,
  all: [Wind],
  gap: Int,
  blamed: Wind?,
) -> Bool {
  opaque
  if any wind in all { blows_within(gap, wind, circle, caliber, feature) } { return false }
  worst = blamed else return is_clearance(circle, feature, gap)
  not feature.is_area_around(circle.center)
    and not feature.comes_within(circle.radius.units + gap + 1, circle.center)
    and any i in 0..all.size {
      all[i] == worst
        and blows_within(gap + 1, worst, circle, caliber, feature)
        and every j in 0..i { not blows_within(gap + 1, all[j], circle, caliber, feature) }
    }
}

// Whether the fault names the feature, and says how far the circle is from keeping clear of it.
pub spec fn is_shortfall(fault: Fault, setup: Setup, feature: Feature, site: Site) -> Bool {
  opaque
  :too_close(kind, name, shortfall, wind) = fault else return false
  gap = site.separation.units - shortfall.units
  kind == feature.kind
    and name == feature.name
    and shortfall > 0
    and is_worst(fallout.circle(setup), setup.caliber, feature, site.winds, gap, wind)
}

// The gap from the circle's edge to the feature, which is negative if they overlap. A circle that's
// centered in an area has to reach its outline before it starts to get clear.
pub fn clearance(circle: Circle, feature: Feature) -> Feet {
  claim is_clearance(circle, feature, result.units)
  claim divides_near_from_far(circle, feature, result.units)

  distance = feature.distance(circle.center)
  if feature.encloses(circle.center) { -distance - circle.radius } else { distance - circle.radius }
}

// The least gap anywhere that the wind may carry the circle. If the center starts inside an area,
// its calm clearance is always as bad as this or worse.
fn clearance_in(wind: Wind, circle: Circle, caliber: Caliber, feature: Feature) -> Feet {
  claim result.units >= -circle.radius.units
  claim every gap: Int {
    blows_within(gap, wind, circle, caliber, feature) == (result.units < gap)
  }

  feature.distance_from(wind.course(circle.center, caliber)) - circle.radius
}

// `wind` is none for calm air.
pub data Worst { clearance: Feet, wind: Wind? }

fn worst_case(
  circle: Circle,
  caliber: Caliber,
  feature: Feature,
  calm: Feet,
  all: [Wind],
) -> Worst {
  proved require circle.radius >= 0, is_clearance(circle, feature, calm.units)
  proved require divides_near_from_far(circle, feature, calm.units)
  claim is_worst(circle, caliber, feature, all, result.clearance.units, result.wind)
  claim result.clearance <= calm
  claim every gap: Int {
    if gap <= calm.units {
      (result.clearance.units < gap)
        == any wind in all { blows_within(gap, wind, circle, caliber, feature) }
    }
  }

  var worst = Worst { clearance: calm, wind: none }
  for i, wind in all {
    invariant worst.clearance <= calm and (worst.wind is none) == (worst.clearance == calm)
    invariant every gap: Int {
      if gap <= calm.units {
        (worst.clearance.units < gap)
          == any j in 0..i { blows_within(gap, all[j], circle, caliber, feature) }
      }
    }

    invariant every j in 0..i {
      not blows_within(worst.clearance.units, all[j], circle, caliber, feature)
    }

    invariant if worst.wind is some(blamed) {
      worst.clearance.units >= -circle.radius.units and any k in 0..i {
        all[k] == blamed
          and blows_within(worst.clearance.units + 1, blamed, circle, caliber, feature)
          and every j in 0..k {
            not blows_within(worst.clearance.units + 1, all[j], circle, caliber, feature)
          }
      }
    }

    gap = clearance_in(wind, circle, caliber, feature)
    if gap < worst.clearance { worst = Worst { clearance: gap, wind } }
  }

  worst
}

// Every reason that the rack fails.
pub fn faults(setup: Setup, site: Site) -> List<Fault> {
  claim result.is_empty() == is_safe(setup, site)
  claim result.has(:too_steep) == (setup.angle > setup.caliber.max_angle)

  // Each feature that's too close has its shortfall, and there are no others.
  claim every feature in site.features {
    always_keeps_clear(setup, feature, site)
      or any fault in result { is_shortfall(fault, setup, feature, site) }
  }

  claim every fault in result {
    fault is :too_steep
      or any feature in site.features { is_shortfall(fault, setup, feature, site) }
  }

  var found = List<Fault>()
  if setup.angle > setup.caliber.max_angle { found.push(:too_steep) }

  circle = fallout.circle(setup)
  reach = winds.longest_drift(setup.caliber, site.winds)
  for i, feature in site.features {
    invariant found.is_empty()
      == (setup.angle <= setup.caliber.max_angle
        and every j in 0..i { always_keeps_clear(setup, site.features[j], site) })
    invariant every j in 0..i {
      always_keeps_clear(setup, site.features[j], site)
        or any fault in found { is_shortfall(fault, setup, site.features[j], site) }
    }

    invariant every fault in found {
      fault is :too_steep or any j in 0..i { is_shortfall(fault, setup, site.features[j], site) }
    }

    // Measuring in a wind is slow, and most features are too far away for any wind to matter.
    calm = clearance(circle, feature)
    if calm - reach >= site.separation {
      proof out_of_reach(setup, feature, site, reach)
      continue
    }

    worst = worst_case(circle, setup.caliber, feature, calm, site.winds)
    shortfall = site.separation - worst.clearance
    prove always_keeps_clear(setup, feature, site) == (shortfall <= 0)
    if shortfall > 0 {
      prove is_shortfall(
        :too_close(feature.kind, feature.name, shortfall, worst.wind),
        setup,
        feature,
        site,
      )
      found.push(:too_close(feature.kind, feature.name, shortfall, worst.wind))
    }
  }

  found
}

// The position among the site's features of the first with the least clearance, and its worst case.
pub fn nearest(setup: Setup, site: Site) -> (Int, Worst) {
  circle = fallout.circle(setup)
  calm = site.features.map(feature => clearance(circle, feature))
  least = calm.min() else panic("a plan has a spectator line or a crowd area")
  reach = winds.longest_drift(setup.caliber, site.winds)
  var cases = List<(Int, Worst)>()
  for i, feature in site.features {
    if calm[i] - reach <= least {
      cases.push((i, worst_case(circle, setup.caliber, feature, calm[i], site.winds)))
    }
  }

  cases.min_by(((_, worst)) => worst.clearance) else panic("the nearest in calm air is among them")
}

// The site as it would be if this were its only wind.
pub spec fn in_only(wind: Wind, site: Site) -> Site { Site { ..site, winds: [wind] } }

// The highest whole speed, in mph, at which the rack would pass in a wind from any direction.
pub fn wind_limit(setup: Setup, site: Site) -> Int {
  proved require is_safe(setup, site)
  claim 0 <= result <= top_speed

  // It can stand every wind up to that speed, from wherever it blows.
  claim every wind: Wind {
    if wind.speed.units <= 100 * result { is_safe(setup, in_only(wind, site)) }
  }

  claim every wind: Wind {
    if wind.from is none and wind.speed.units >= 100 * (result + 1) {
      not is_safe(setup, in_only(wind, site))
    }
  }

  circle = fallout.circle(setup)
  per_mph = winds.drift(setup.caliber, 1)
  var limit = top_speed
  for i, feature in site.features {
    invariant 0 <= limit <= top_speed
    invariant every j in 0..i {
      stands_up_to(limit, setup, site.features[j], site.separation)
    }

    invariant limit == top_speed or any j in 0..i {
      fails_from(limit + 1, setup, site.features[j], site.separation)
    }

    spare = clearance(circle, feature) - site.separation
    proof spare_sets_limit(setup, feature, site.separation, spare, spare.units / per_mph.units)
    limit = min(limit, spare.units / per_mph.units)
  }

  limit
}

// The harm that must never happen: none of a passing rack's fallout lands near the spectators, or
// near or in a crowd area or a building.
pub proof fn fallout_lands_clear(setup: Setup, site: Site, feature: Feature, spot: Point) {
  require faults(setup, site).is_empty(), site.features.has(feature)
  require fallout.circle(setup).covers(spot)
  claim not feature.comes_within(site.separation.units, spot)
  claim not feature.is_area_around(spot)

  whole_circle_is_clear(fallout.circle(setup), feature, site.separation, spot)
}

// Nor does the rack itself stand there, or fire over them to a circle on their far side.
pub proof fn never_fires_over(setup: Setup, site: Site, feature: Feature, circle: Circle) {
  require faults(setup, site).is_empty(), site.features.has(feature)
  require circle == fallout.circle(setup)

  spec flight = Segment { from: circle.center, to: setup.position() }
  claim not feature.comes_within(site.separation.units, setup.position())
  claim not feature.is_area_around(setup.position()) and not feature.is_in_the_way(flight)

  whole_circle_is_clear(circle, feature, site.separation, setup.position())
}

// The step from the circle's center, once it has made the move, to `spot`, scaled by `move.whole`.
pub spec fn step_from_moved(circle: Circle, move: Move, spot: Point) -> Step {
  Step {
    east: (spot.x.units - circle.center.x.units) * move.whole - move.east,
    north: (spot.y.units - circle.center.y.units) * move.whole - move.north,
  }
}

pub spec fn covers_after(circle: Circle, move: Move, spot: Point) -> Bool {
  radius = circle.radius.units * move.whole
  circle.radius >= 0 and step_from_moved(circle, move, spot).squared() <= radius * radius
}

// Nor does its fallout land there in any of the site's winds, however far that wind has dropped.
pub proof fn fallout_is_carried_clear(
  setup: Setup,
  site: Site,
  feature: Feature,
  wind: Wind,
  move: Move,
  spot: Point,
) {
  spec circle = fallout.circle(setup)
  spec course = wind.course(circle.center, setup.caliber)

  require faults(setup, site).is_empty(), site.features.has(feature), site.winds.has(wind)
  require course.allows(move), covers_after(circle, move, spot)

  claim not feature.comes_within(site.separation.units, spot)
  claim not feature.is_area_around(spot)

  prove always_keeps_clear(setup, feature, site)
  moved_circle_is_clear(circle, course, move, feature, site.separation, spot)
}

// Adding a wind, wherever it's put among the others, never makes a failing rack pass.
pub proof fn winds_never_help(setup: Setup, site: Site, more: List<Wind>) {
  require every wind in site.winds { more.has(wind) }
  claim if not faults(setup, site).is_empty() {
    not faults(setup, Site { ..site, winds: more }).is_empty()
  }
}
