// The report's figures for how much room a passing rack has. They don't decide whether it passes.
import ./checking { Worst, clearance, worst_case }
import ./fallout { Setup }
import ./safety { is_safe }
import ./site { Site }
import ./winds { Wind, top_speed }

part proofs/margins

// The position among the site's features of the first with the least clearance, and its worst case.
pub fn nearest(setup: Setup, site: Site) -> (Int, Worst) {
  circle = fallout.circle(setup)
  calm = site.features.map(feature => clearance(circle, feature))
  least = calm.min() else panic("a plan has a spectator line or a crowd area")
  reach = winds.longest_drift(setup.caliber, site.winds)
  var cases = List<(Int, Worst)>()
  for i, feature in site.features {
    // Measuring in a wind is slow. No wind takes more than `reach` off a clearance, so a feature
    // that would still be farther than the nearest in calm air can't be the nearest, or tie for it.
    if calm[i] - reach <= least {
      cases.push((i, worst_case(circle, setup.caliber, feature, calm[i], site.winds)))
    }
  }

  cases.min_by(((_, worst)) => worst.clearance) else panic("the nearest in calm air is among them")
}

// The site as it would be if this were its only wind.
pub spec fn in_only(wind: Wind, site: Site) -> Site { Site { ..site, winds: [wind] } }

// The highest whole speed, in mph, at which the rack would pass in a wind from any direction.
pub fn wind_limit(setup: Setup, site: Site) -> Int {
  proved require is_safe(setup, site)
  claim 0 <= result <= top_speed

  // It can stand every wind up to that speed, from wherever it blows.
  claim every wind: Wind {
    if wind.speed.units <= 100 * result { is_safe(setup, in_only(wind, site)) }
  }

  claim every wind: Wind {
    if wind.from is none and wind.speed.units >= 100 * (result + 1) {
      not is_safe(setup, in_only(wind, site))
    }
  }

  circle = fallout.circle(setup)
  per_mph = winds.drift(setup.caliber, 1)
  var limit = top_speed
  for i, feature in site.features {
    invariant 0 <= limit <= top_speed
    invariant every j in 0..i {
      stands_up_to(limit, setup, site.features[j], site.separation)
    }

    invariant limit == top_speed or any j in 0..i {
      fails_from(limit + 1, setup, site.features[j], site.separation)
    }

    spare = clearance(circle, feature) - site.separation
    proof spare_sets_limit(setup, feature, site.separation, spare, spare.units / per_mph.units)
    limit = min(limit, spare.units / per_mph.units)
  }

  limit
}
