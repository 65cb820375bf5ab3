// Finds the angle to give a rack that fails.
import ./calibers { AimAngle, Degrees }
import ./checking
import ./fallout { Setup }
import ./safety { is_safe }
import ./site { Site }
import ./winds { Wind }

// Whether the angle is a whole number of degrees, and the rack would pass at it.
pub spec fn is_remedy(angle: AimAngle, setup: Setup, site: Site) -> Bool {
  angle.units % 100 == 0 and is_safe(Setup { ..setup, angle }, site)
}

// Whether `angle` is nearer to the planned one than `other` is, or as near and no larger.
spec fn is_preferred(angle: AimAngle, other: AimAngle, planned: AimAngle) -> Bool {
  change = (angle.units - planned.units).abs()
  other_change = (other.units - planned.units).abs()
  change < other_change or (change == other_change and angle <= other)
}

pub spec fn is_nearest_remedy(angle: AimAngle, setup: Setup, site: Site) -> Bool {
  is_remedy(angle, setup, site) and every other: AimAngle {
    if is_remedy(other, setup, site) { is_preferred(angle, other, setup.angle) }
  }
}

pub spec fn has_remedy(setup: Setup, site: Site) -> Bool {
  any angle: AimAngle { is_remedy(angle, setup, site) }
}

// The angles that pass needn't be next to each other, so this tries them all, nearest first.
pub fn nearest_angle(setup: Setup, site: Site) -> AimAngle? {
  claim (result is not none) == has_remedy(setup, site)
  claim if result is some(angle) { is_nearest_remedy(angle, setup, site) }

  angles_to_try(setup)
    .first_where(angle => checking.faults(Setup { ..setup, angle }, site).is_empty())
}

// The whole angles that the caliber allows, nearest first.
fn angles_to_try(setup: Setup) -> List<AimAngle> {
  claim every angle: AimAngle {
    result.has(angle) == (angle.units % 100 == 0 and angle <= setup.caliber.max_angle)
  }

  claim every i in 0..result.size {
    every j in i..result.size { is_preferred(result[i], result[j], setup.angle) }
  }

  steepest = setup.caliber.max_angle.to_int(:floor)
  allowed: List<AimAngle> = List.filled_by(steepest + 1, degrees => Degrees(degrees))
  prove every angle: AimAngle {
    if angle.units % 100 == 0 and angle <= setup.caliber.max_angle {
      allowed[angle.units / 100] == angle
    }
  }

  allowed.sorted_by(angle => ((angle - setup.angle).abs(), angle))
}

// Adding a wind never gives an angle to a rack that had none.
pub proof fn winds_never_help(setup: Setup, site: Site, more: List<Wind>) {
  require every wind in site.winds { more.has(wind) }
  claim if not has_remedy(setup, site) { not has_remedy(setup, Site { ..site, winds: more }) }
}
