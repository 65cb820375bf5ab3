// Checks a rack against the site, and finds each reason that it fails.
import ./calibers { Caliber }
import ./fallout { Circle, Setup }
import ./geometry { Feet }
import ./safety { always_keeps_clear, blows_within, is_safe }
import ./site { Feature, Kind, Site }
import ./winds { Wind }

part guarantees, proofs/checking, proofs/calm, proofs/carried

// `wind` is none if the shortfall is at its worst in calm air.
pub type Fault = too_steep | too_close(kind: Kind, name: Text, shortfall: Feet, wind: Wind?)

// Whether `gap` is the distance from the circle's center to the feature, rounded down to 0.01 ft,
// less the radius. Inside an area that distance counts as negative.
pub spec fn is_clearance(circle: Circle, feature: Feature, gap: Int) -> Bool {
  reach = circle.radius.units + gap
  distance = if feature.is_area_around(circle.center) { -reach } else { reach }
  not feature.comes_within(distance, circle.center)
    and feature.comes_within(distance + 1, circle.center)
}

// Whether `gap` is the least clearance among calm and the winds, and `blamed` gives it. Ties go to
// calm, and then to the earlier wind.
pub spec fn is_worst(
  circle: Circle,
  caliber: Caliber,
  feature: Feature,
  all: [Wind],
  gap: Int,
  blamed: Wind?,
) -> Bool {
  opaque
  if any wind in all { blows_within(gap, wind, circle, caliber, feature) } { return false }
  worst = blamed else return is_clearance(circle, feature, gap)
  not feature.is_area_around(circle.center)
    and not feature.comes_within(circle.radius.units + gap + 1, circle.center)
    and any i in 0..all.size {
      all[i] == worst
        and blows_within(gap + 1, worst, circle, caliber, feature)
        and every j in 0..i { not blows_within(gap + 1, all[j], circle, caliber, feature) }
    }
}

// Whether the fault names the feature, and says how far the circle is from keeping clear of it.
pub spec fn is_shortfall(fault: Fault, setup: Setup, feature: Feature, site: Site) -> Bool {
  opaque
  :too_close(kind, name, shortfall, wind) = fault else return false
  gap = site.separation.units - shortfall.units
  kind == feature.kind
    and name == feature.name
    and shortfall > 0
    and is_worst(fallout.circle(setup), setup.caliber, feature, site.winds, gap, wind)
}

// The gap from the circle's edge to the feature, which is negative if they overlap. A circle that's
// centered in an area has to reach its outline before it starts to get clear.
pub fn clearance(circle: Circle, feature: Feature) -> Feet {
  claim is_clearance(circle, feature, result.units)
  claim divides_near_from_far(circle, feature, result.units)

  distance = feature.distance(circle.center)
  if feature.encloses(circle.center) { -distance - circle.radius } else { distance - circle.radius }
}

// The least gap anywhere that the wind may carry the circle. If the center starts inside an area,
// its calm clearance is always as bad as this or worse.
fn clearance_in(wind: Wind, circle: Circle, caliber: Caliber, feature: Feature) -> Feet {
  claim result.units >= -circle.radius.units
  claim every gap: Int {
    blows_within(gap, wind, circle, caliber, feature) == (result.units < gap)
  }

  feature.distance_from(wind.course(circle.center, caliber)) - circle.radius
}

// `wind` is none for calm air.
pub data Worst { clearance: Feet, wind: Wind? }

// The least clearance from the feature among calm and the winds.
pub fn worst_case(
  circle: Circle,
  caliber: Caliber,
  feature: Feature,
  calm: Feet,
  all: [Wind],
) -> Worst {
  proved require circle.radius >= 0, is_clearance(circle, feature, calm.units)
  proved require divides_near_from_far(circle, feature, calm.units)
  claim is_worst(circle, caliber, feature, all, result.clearance.units, result.wind)
  claim result.clearance <= calm
  claim every gap: Int {
    if gap <= calm.units {
      (result.clearance.units < gap)
        == any wind in all { blows_within(gap, wind, circle, caliber, feature) }
    }
  }

  var worst = Worst { clearance: calm, wind: none }
  for i, wind in all {
    invariant worst.clearance <= calm and (worst.wind is none) == (worst.clearance == calm)
    invariant every gap: Int {
      if gap <= calm.units {
        (worst.clearance.units < gap)
          == any j in 0..i { blows_within(gap, all[j], circle, caliber, feature) }
      }
    }

    invariant every j in 0..i {
      not blows_within(worst.clearance.units, all[j], circle, caliber, feature)
    }

    invariant if worst.wind is some(blamed) {
      worst.clearance.units >= -circle.radius.units and any k in 0..i {
        all[k] == blamed
          and blows_within(worst.clearance.units + 1, blamed, circle, caliber, feature)
          and every j in 0..k {
            not blows_within(worst.clearance.units + 1, all[j], circle, caliber, feature)
          }
      }
    }

    gap = clearance_in(wind, circle, caliber, feature)
    if gap < worst.clearance { worst = Worst { clearance: gap, wind } }
  }

  worst
}

// Every reason that the rack fails.
pub fn faults(setup: Setup, site: Site) -> List<Fault> {
  claim result.is_empty() == is_safe(setup, site)
  claim result.has(:too_steep) == (setup.angle > setup.caliber.max_angle)

  // Each feature that's too close has its shortfall, and there are no others.
  claim every feature in site.features {
    always_keeps_clear(setup, feature, site)
      or any fault in result { is_shortfall(fault, setup, feature, site) }
  }

  claim every fault in result {
    fault is :too_steep
      or any feature in site.features { is_shortfall(fault, setup, feature, site) }
  }

  var found = List<Fault>()
  if setup.angle > setup.caliber.max_angle { found.push(:too_steep) }

  circle = fallout.circle(setup)
  reach = winds.longest_drift(setup.caliber, site.winds)
  for i, feature in site.features {
    invariant found.is_empty()
      == (setup.angle <= setup.caliber.max_angle
        and every j in 0..i { always_keeps_clear(setup, site.features[j], site) })
    invariant every j in 0..i {
      always_keeps_clear(setup, site.features[j], site)
        or any fault in found { is_shortfall(fault, setup, site.features[j], site) }
    }

    invariant every fault in found {
      fault is :too_steep or any j in 0..i { is_shortfall(fault, setup, site.features[j], site) }
    }

    // Measuring in a wind is slow, and most features are too far away for any wind to matter.
    calm = clearance(circle, feature)
    if calm - reach >= site.separation {
      proof out_of_reach(setup, feature, site, reach)
      continue
    }

    worst = worst_case(circle, setup.caliber, feature, calm, site.winds)
    shortfall = site.separation - worst.clearance
    prove always_keeps_clear(setup, feature, site) == (shortfall <= 0)
    if shortfall > 0 {
      prove is_shortfall(
        :too_close(feature.kind, feature.name, shortfall, worst.wind),
        setup,
        feature,
        site,
      )
      found.push(:too_close(feature.kind, feature.name, shortfall, worst.wind))
    }
  }

  found
}
