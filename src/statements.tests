fn rack_with(at: Str = "0,0", caliber: Str = "3", bearing: Str = "0", angle: Str = "0") -> Text {
  "rack A at {at} caliber {caliber} bearing {bearing} angle {angle}"
}

test "a rack is read, whatever its spacing" {
  setup = Setup { x: -1.5, y: 20, caliber: :two_and_a_half, bearing: 270, angle: 7.25 }
  expect parse(" rack\tA1  at -1.5,20 caliber 2.50 bearing 270 angle 7.25# finale")
    == :rack(Rack { name: "A1", setup })
}

test "blank lines and comments say nothing" {
  expect parse(each("", " \t", "# rack", "  #")) is none
}

test "a rack reads back as it was written" (setup: Setup) {
  rack = Rack { name: "Süd-1", setup }
  expect parse(rack_line(rack)) == :rack(rack)
}

test "the site's lines are written back as they were read" {
  line = each("spectators lawn 0,0 100,-0.5\n", "building barn 0,0 10,0 10,10.25\n")
  expect parse(line) is some(:feature(feature)) and feature_line(feature) == line
  expect parse("separation 100") == :separation(100)
  expect separation_line(100) == "separation 100\n"
}

test "a number that's out of range or too fine is refused, and never rounded" {
  expect parse(
    rack_with(at: each("1", "1,", "1,2,3", "0,10000000.01", "0.001,0", "NaN,0"))
  ) fails :bad_point(_)
  expect parse(rack_with(caliber: each("7", "3.01", "0", "three"))) fails :bad_caliber(_)
  expect parse(rack_with(bearing: each("-1", "360.01", "N"))) fails :bad_bearing(_)
  expect parse(rack_with(angle: each("-30", "90.01", "20.001", "1e99"))) fails :bad_angle(_)
  expect parse("separation " + each("", "-1", "0", "10000001", "5 ft")) fails :bad_separation
}

test "a line of the wrong shape is refused" {
  expect parse("spectator lawn 0,0 1,1") fails :unknown_keyword("spectator")
  expect parse(each("rack", "rack A at 0,0 caliber 3 angle 0 bearing 0")) fails :bad_rack
  expect parse(rack_with(angle: "1 5")) fails :bad_rack
  expect parse("spectators lawn 0,0") fails :bad_feature(:spectators)
  expect parse("building barn 0,0 1,1") fails :bad_feature(:building)
  expect parse("crowd lawn 0,0 1,1") fails :bad_feature(:crowd)
  expect parse("spectators \u{1b}[2J 0,0 1,1") fails :bad_name
}

test "a feature's first point isn't mistaken for its name" {
  expect parse("spectators 0,0 100,0 100,100") fails :bad_feature(:spectators)
}

// The claims share these two rules with the code, so only tests would notice a slip in them.
test "a name is one word that's safe to print" {
  expect site.is_name(each("A", "Süd-1", "a,b", "北"))
  expect not site.is_name(each("", "a b", "a#", "a\u{7f}", "a\u{85}", "a\u{2028}", "a\u{202e}"))
}

test "a feature's points may reach the edge of the plan, and no further" {
  line = "spectators lawn -10000000,10000000 10000000,-10000000\n"
  expect parse(line) is some(:feature(feature)) and feature_line(feature) == line
  expect parse("spectators lawn 0,0 " + each("10000000.01,0", "0,-10000000.01")) fails :bad_point(_)
}

// The full form is proved to read back too, so only this would notice if `number` fell back on it.
test "a number is written with no trailing zeros" (feet: Feet) {
  word = number(feet)
  expect not (word.has('.') and (word.ends_with("0") or word.ends_with(".")))
}

test "a wind is read, and reads back as it was written" (wind: Wind) {
  expect parse("wind  from 270\tspeed 12.50# late") == :wind(Wind { from: 270, speed: 12.5 })
  expect parse("wind from any speed 8") == :wind(Wind { from: none, speed: 8 })
  expect parse(wind_line(wind)) == :wind(wind)
}

test "a bad wind is refused" {
  expect parse(
    each(
      "wind",
      "wind from 0",
      "wind speed 5 from 0",
      "wind to 0 speed 5",
      "wind from 0 speed 5 mph",
    )
  ) fails :bad_wind
  expect parse(
    "wind from {each("-0.01", "360.01", "0.001", "Any", "N")} speed 5"
  ) fails :bad_bearing(_)
  expect parse("wind from 0 speed " + each("-0.01", "60.01", "0.001", "any")) fails :bad_speed(_)
}
