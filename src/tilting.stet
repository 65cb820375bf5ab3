// Finds the angle to give a rack that fails.
import ./calibers { AimAngle, Degrees }
import ./fallout { Setup }
import ./safety { is_safe }
import ./site { Site }

// Whether the angle is a whole number of degrees, and the rack would pass at it.
pub spec fn is_remedy(angle: AimAngle, setup: Setup, site: Site) -> Bool {
  angle.units % 100 == 0 and is_safe(Setup { ..setup, angle }, site)
}

// Whether it's also the nearest such angle to the rack's own, or the smaller of two that are.
pub spec fn is_nearest_remedy(angle: AimAngle, setup: Setup, site: Site) -> Bool {
  change = (angle.units - setup.angle.units).abs()
  is_remedy(angle, setup, site) and every other: AimAngle {
    other_change = (other.units - setup.angle.units).abs()
    if is_remedy(other, setup, site) {
      change < other_change or (change == other_change and angle <= other)
    }
  }
}

pub spec fn has_remedy(setup: Setup, site: Site) -> Bool {
  any angle: AimAngle { is_remedy(angle, setup, site) }
}

// The angles that pass needn't be next to each other, so this tries them all, nearest first.
pub fn nearest_angle(setup: Setup, site: Site) -> AimAngle? {
  claim (result is not none) == has_remedy(setup, site)
  claim if result is some(angle) { is_nearest_remedy(angle, setup, site) }

  steepest = setup.caliber.max_angle.to_int(:floor)
  allowed: List<AimAngle> = List.filled_by(steepest + 1, degrees => Degrees(degrees))
  allowed
    .sorted_by(angle => ((angle - setup.angle).abs(), angle))
    .first_where(angle => safety.faults(Setup { ..setup, angle }, site).is_empty())
}
