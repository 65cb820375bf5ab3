import ./calibers { Caliber }
import ./checking { Allowed, Fault, Hundreds, Winds, crowd_in, faults, wind }
import ./fallout { Bearing, PlanCoordinate }
import ./helpers { at, rack }
import ./winds { Mph }

type Sheds = List<(Hundreds, Hundreds)> where 1 <= it.size <= 5

test "the wind limit is the last whole speed that passes, and 60 at most" {
  (y, limit) = each<(PlanCoordinate, Int)>(
    (260, 0),
    (265.99, 0),
    (266, 1),
    (350, 15),
    (619.99, 59),
    (620, 60),
    (9000, 60),
  )
  expect wind_limit(rack(0, y), crowd_in([wind(180, 60)])) == limit
}

test "a rack passes in a wind at its limit from any bearing, and fails in 1 mph more" (
  position: (Hundreds, Hundreds),
  caliber: Caliber,
  bearing: Bearing,
  angle: Allowed,
  from: Bearing?,
) {
  setup = Setup { ..rack(Feet(100 * position.0), Feet(100 * position.1), bearing, angle), caliber }
  if not faults(setup, crowd_in([])).is_empty() { return }

  limit = Mph(wind_limit(setup, crowd_in([])))
  expect faults(setup, crowd_in([wind(from, limit)])) == []
  if limit < 60 {
    expect faults(setup, crowd_in([wind(none, limit + 1)])) != []
  }
}

test "skipping what's out of the winds' reach changes no shortfall, and not what's nearest" (
  sheds: Sheds,
  caliber: Caliber,
  all: Winds,
) {
  features = sheds.map(((east, north)) => {
    (x, y) = (Feet(100 * east), Feet(100 * north))
    Feature { kind: :building, name: "it", points: [at(x, y), at(x + 90, y), at(x, y + 90)] }
  })

  site = Site { separation: 50, features, winds: all }
  setup = Setup { ..rack(0, 0), caliber }
  circle = fallout.circle(setup)
  cases = features.map(shed => worst_case(circle, caliber, shed, clearance(circle, shed), all))
  index = cases.find_min_by(worst => worst.clearance) else panic("there's a shed")
  expect nearest(setup, site) == (index, cases[index])
  expect faults(setup, site) == cases
    .filter(worst => worst.clearance < 50)
    .map(worst => Fault.too_close(:building, "it", 50 - worst.clearance, worst.wind))
}
