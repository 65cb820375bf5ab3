import ./calibers { Caliber }
import ./helpers { rack }
import ./plan

// The crowd stands south of the origin.
fn lawn_and(lines: Str = "") -> Site {
  text = "separation 50\ncrowd lawn -3000,0 3000,0 3000,-400 -3000,-400\n{lines}\n"
  plan.parse(text + "rack unused at 0,0 caliber 3 bearing 0 angle 0").site
}

test "the angle may be more or less than planned, down to 0" {
  expect nearest_angle(rack(0, 200, bearing: 0, angle: 2), lawn_and()) == 6
  expect nearest_angle(rack(0, 300, bearing: 180, angle: 7.5), lawn_and()) == 3
  expect nearest_angle(rack(0, 260, bearing: 180, angle: 0.01), lawn_and()) == 0
  expect nearest_angle(rack(0, 259.99, bearing: 180, angle: 0.01), lawn_and()) is none
}

test "a tie goes to the smaller angle" {
  site = lawn_and("building hut 105,740.1 125,700 85,700")
  expect nearest_angle(rack(0, 1000, bearing: 90, angle: 10), site) == 9
  expect nearest_angle(rack(0, 1000, bearing: 90, angle: 10.01), site) == 11
}

test "an angle that clears one thing but nears another is passed over" {
  site = lawn_and("building hut 259,270 300,260 300,280")
  expect nearest_angle(rack(0, 200, bearing: 0, angle: 2), site) == 9
}

test "the angle clears in the winds too" {
  expect nearest_angle(rack(0, 300, bearing: 0, angle: 0), lawn_and("wind from 0 speed 15")) == 5
}

test "the maximum angle may be chosen, but never a steeper one" (caliber: Caliber) {
  y = caliber.radius + 50 - caliber.shift_per_degree * caliber.max_angle.to_int(:floor)
  setup = Setup { ..rack(0, y, bearing: 0, angle: each(0, 1.5, 21, 90)), caliber }
  expect nearest_angle(setup, lawn_and()) == caliber.max_angle
  expect nearest_angle(Setup { ..setup, y: y - 0.01 }, lawn_and()) is none
}

test "a rack that's only too steep is brought down to the maximum" (caliber: Caliber) {
  setup = Setup {
    ..rack(0, 2000, bearing: 0, angle: caliber.max_angle + each(0.01, 1, 70)),
    caliber,
  }

  expect nearest_angle(setup, lawn_and()) == caliber.max_angle
}
