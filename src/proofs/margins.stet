// Why a rack's calm clearance tells which winds it's sure to stand.
part of margins

import ../calibers { Caliber }
import ../geometry { Feet }
import ../safety { blows_within }
import ../site { Feature, Separation }

spec fn stands_up_to(mph: Int, setup: Setup, feature: Feature, separation: Separation) -> Bool {
  every wind: Wind {
    if wind.speed.units <= 100 * mph {
      not blows_within(separation.units, wind, fallout.circle(setup), setup.caliber, feature)
    }
  }
}

spec fn fails_from(mph: Int, setup: Setup, feature: Feature, separation: Separation) -> Bool {
  every wind: Wind {
    if wind.from is none and wind.speed.units >= 100 * mph {
      blows_within(separation.units, wind, fallout.circle(setup), setup.caliber, feature)
    }
  }
}

proof fn spare_sets_limit(
  setup: Setup,
  feature: Feature,
  separation: Separation,
  spare: Feet,
  mph: Int,
) {
  spec circle = fallout.circle(setup)
  spec needed = circle.radius.units + separation.units

  require spare >= 0, mph == spare.units / winds.drift(setup.caliber, 1).units
  require every limit: Int {
    if limit > 0 {
      feature.comes_within(limit, circle.center) == (needed + spare.units < limit)
    }
  }

  claim stands_up_to(mph, setup, feature, separation)
    and fails_from(mph + 1, setup, feature, separation)

  prove every wind: Wind {
    is_close = blows_within(separation.units, wind, circle, setup.caliber, feature)
    (wind.speed.units > 100 * mph or not is_close)
      and (wind.from is not none or wind.speed.units < 100 * (mph + 1) or is_close)
  } by {
    whole_speeds(setup.caliber, wind.speed, spare, mph)
    feature.drift_bounds_distance(needed, wind.course(circle.center, setup.caliber))
  }
}

proof fn whole_speeds(caliber: Caliber, speed: winds.Speed, spare: Feet, mph: Int) {
  require spare >= 0, mph == spare.units / winds.drift(caliber, 1).units
  claim if speed.units <= 100 * mph { winds.drift(caliber, speed) <= spare }
  claim if speed.units >= 100 * (mph + 1) { winds.drift(caliber, speed) > spare }
}
