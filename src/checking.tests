import ./calibers { AimAngle, Caliber }
import ./fallout { Bearing }
import ./geometry { Point }
import ./helpers { at, rack }
import ./plan
import ./statements
import ./winds { Speed }

fn site_with(kind: Kind, points: List<Point>) -> Site {
  require points.size >= kind.min_points

  Site { separation: 50, features: [Feature { kind, name: "it", points }] }
}

fn lawn() -> Site { site_with(:spectators, [at(-1000, 0), at(1000, 0)]) }

test "exactly the separation passes, and any less fails" {
  expect faults(rack(0, 260), lawn()) == []
  expect faults(rack(0, 259.99), lawn()) == [:too_close(:spectators, "it", 0.01, none)]
}

test "it's the shifted circle that counts" {
  expect faults(rack(0, 200, bearing: 0, angle: 10), lawn()) == []
  expect faults(rack(0, 300, bearing: 180, angle: 10), lawn())
    == [:too_close(:spectators, "it", 65, none)]
}

test "the maximum angle passes, and any more fails" (caliber: Caliber) {
  steepest = Setup { ..rack(0, 5000), caliber, angle: caliber.max_angle }
  expect faults(steepest, lawn()) == []
  expect faults(Setup { ..steepest, angle: caliber.max_angle + 0.01 }, lawn()) == [:too_steep]
}

test "every fault is reported" {
  shed = Feature { kind: :building, name: "shed", points: [at(200, 315), at(300, 0), at(300, 600)] }
  site = Site { separation: 50, features: lawn().features + [shed] }
  expect faults(rack(0, 0, angle: 30), site)
    == [:too_steep, :too_close(:building, "shed", 60, none)]
  expect faults(rack(0, 200), site).size == 2
}

test "a building has an edge from its last corner to its first, and a line doesn't" {
  points: List<Point> = [at(-1000, 0), at(0, -1000), at(1000, 0)]
  expect faults(rack(0, 100), site_with(:building, points))
    == [:too_close(:building, "it", 160, none)]
  expect faults(rack(0, 100), site_with(:spectators, points)) == []
}

test "a spectator line has no crowd side, even if it closes on itself" {
  ring: List<Point> = [at(-900, -900), at(900, -900), at(900, 900), at(-900, 900), at(-900, -900)]
  expect faults(rack(0, 100), site_with(:spectators, ring)) == []
  expect faults(rack(0, 100), site_with(:crowd, ring)) == [:too_close(:crowd, "it", 1060, none)]
}

test "a circle that lies wholly inside a building fails" {
  hall = site_with(:building, [at(-900, -900), at(900, -900), at(900, 900), at(-900, 900)])
  expect faults(rack(0, 100), hall) == [:too_close(:building, "it", 1060, none)]
}

type Northing = Feet where 0 <= it <= 1500
pub type Allowed = AimAngle where it <= 20

test "a rack that passes neither stands by the spectators nor fires over them" (
  y: Northing,
  caliber: Caliber,
  bearing: Bearing,
  angle: Allowed,
) {
  setup = Setup { x: 0, y, caliber, bearing, angle }
  if faults(setup, lawn()).is_empty() {
    expect y >= 50
    expect fallout.circle(setup).center.y >= 50 + caliber.radius
  }
}

test "a slanted edge has a building on one side, and open ground on the other" {
  hall = site_with(:building, [at(0, 0), at(4000, 0), at(0, 4000)])
  expect faults(rack(3000, 300), hall) == [:too_close(:building, "it", 560, none)]
  expect faults(rack(1000, 3700), hall) == []
}

test "with the least separation a rack may stand just off a line, but not on it" {
  site = Site { ..lawn(), separation: 0.01 }
  expect faults(rack(0, 0.01, angle: 20), site) == []
  expect faults(rack(0, 0, angle: 20), site) == [:too_close(:spectators, "it", 0.01, none)]
}

// In hundreds of feet, so that racks are often inside a crowd area, beside it and clear of it.
pub type Hundreds = Int where -15 <= it <= 15
type HalfWidth = Int where 1 <= it <= 12
type Gap = Feet where 0.01 <= it <= 100

// Whether the point is at least `gap` outside a rectangle whose corners are mirror images of this.
fn is_clear_of_rectangle(point: Point, corner: Point, gap: Feet) -> Bool {
  east = max(point.x.units.abs() - corner.x.units, 0)
  north = max(point.y.units.abs() - corner.y.units, 0)
  east * east + north * north >= gap.units * gap.units
}

test "a rack passes exactly when it and its fallout stay clear of where people stand" (
  position: (Hundreds, Hundreds),
  half_size: (HalfWidth, HalfWidth),
  separation: Gap,
  bearing: Bearing,
  angle: Allowed,
) {
  (x, y) = (Feet(100 * half_size.0), Feet(100 * half_size.1))
  setup = rack(Feet(100 * position.0), Feet(100 * position.1), bearing, angle)
  text = "separation {separation}\ncrowd lawn {x},{y} -{x},{y} -{x},-{y} {x},-{y}\n"
    + statements.rack_line(statements.Rack { name: "A", setup })
  circle = fallout.circle(setup)
  expect faults(setup, plan.parse(text).site).is_empty()
    == (is_clear_of_rectangle(setup.position(), at(x, y), separation)
      and is_clear_of_rectangle(circle.center, at(x, y), circle.radius + separation))
}

pub fn wind(from: Bearing?, speed: Speed) -> Wind { Wind { from, speed } }

// A crowd area that's south of the line from -600,0 to 600,0.
pub fn crowd_in(all: List<Wind>) -> Site {
  crowd = site_with(:crowd, [at(-600, 0), at(600, 0), at(600, -800), at(-600, -800)])
  Site { ..crowd, winds: all }
}

test "in a wind too, exactly the separation passes, and any less fails" {
  gust = wind(each<Bearing?>(0, 360, none), 15)
  expect faults(rack(0, 350), crowd_in([gust])) == []
  expect faults(rack(0, 349.99), crowd_in([gust])) == [:too_close(:crowd, "it", 0.01, gust)]
}

test "winds don't add up, and the worst is blamed" {
  expect faults(rack(0, 300), crowd_in([wind(0, 10), wind(0, 15), wind(none, 12)]))
    == [:too_close(:crowd, "it", 50, wind(0, 15))]
}

test "a tie goes to calm, and then to the earlier wind" {
  expect faults(rack(0, 250), crowd_in([wind(90, 20), wind(none, 0), wind(200, 17)]))
    == [:too_close(:crowd, "it", 10, none)]
  (first, second) = each((wind(none, 55), wind(0, 60)), (wind(0, 51), wind(none, 60)))
  expect faults(rack(0, 300), crowd_in([first, second])) == [:too_close(:crowd, "it", 260, first)]
}

test "only a calm center is short by its depth in an area" {
  expect faults(rack(0, 1), crowd_in([wind(0, 60)])) == [:too_close(:crowd, "it", 260, wind(0, 60))]
  expect faults(rack(0, 0), crowd_in([wind(0, 60)])) == [:too_close(:crowd, "it", 260, none)]
  expect faults(rack(0, -100), crowd_in([wind(each<Bearing?>(0, 180, none), 60)]))
    == [:too_close(:crowd, "it", 360, none)]
}

test "a wind that blows almost along a line of many points, but away from it, is never blamed" {
  rope = site_with(:spectators, [at(-600, 0), at(0, 0), at(0.01, 0), at(40, 0), at(600, -0.01)])
  site = Site { ..rope, winds: [wind(each(269.99, 90.01), each(0.01, 1, 60))] }
  for hundredths in -1000..=1000 { expect faults(rack(Feet.units(hundredths), 260), site) == [] }
}

pub type Winds = List<Wind> where it.size <= 3

test "in each wind, at every speed up to its own, a passing rack's fallout stays off the crowd" (
  position: (Hundreds, Hundreds),
  caliber: Caliber,
  all: Winds,
) {
  setup = Setup { ..rack(Feet(100 * position.0), Feet(100 * position.1)), caliber }
  if not faults(setup, crowd_in(all)).is_empty() { return }

  for Wind { from, speed } in all {
    for bearing in if from is some(given) {
      [F64(given)]
    } else {
      List.filled_by(72, i => 5.0 * F64(i))
    } {
      for percent in 0..=100 {
        feet = 2.0 * F64(caliber.inches) * F64(speed) * F64(percent) / 100.0
        x = F64(setup.x) - feet * bearing.to_radians().sin()
        y = F64(setup.y) - feet * bearing.to_radians().cos()
        distance = max(x.abs() - 600.0, 0.0).hypot(max((y + 400.0).abs() - 400.0, 0.0))
        expect distance - F64(caliber.radius) > 49.9999999
      }
    }
  }
}
