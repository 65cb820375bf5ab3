import ./calibers { AimAngle, Caliber }
import ./fallout { Bearing, PlanCoordinate }
import ./geometry { Coordinate, Point }
import ./plan

fn at(x: Coordinate, y: Coordinate) -> Point { Point { x, y } }

fn site_with(kind: Kind, points: List<Point>) -> Site {
  require points.size >= kind.min_points

  Site { separation: 50, features: [Feature { kind, name: "it", points }] }
}

fn lawn() -> Site { site_with(:spectators, [at(-1000, 0), at(1000, 0)]) }

// Its circle has a radius of 210 ft, and shifts 10.5 ft for each degree.
fn rack(x: PlanCoordinate, y: PlanCoordinate, bearing: Bearing = 0, angle: AimAngle = 0) -> Setup {
  Setup { x, y, caliber: :three, bearing, angle }
}

test "exactly the separation passes, and any less fails" {
  expect faults(rack(0, 260), lawn()) == []
  expect faults(rack(0, 259.99), lawn()) == [:too_close(:spectators, "it", 0.01)]
}

test "it's the shifted circle that counts" {
  expect faults(rack(0, 200, bearing: 0, angle: 10), lawn()) == []
  expect faults(rack(0, 300, bearing: 180, angle: 10), lawn())
    == [:too_close(:spectators, "it", 65)]
}

test "the maximum angle passes, and any more fails" (caliber: Caliber) {
  steepest = Setup { ..rack(0, 5000), caliber, angle: caliber.max_angle }
  expect faults(steepest, lawn()) == []
  expect faults(Setup { ..steepest, angle: caliber.max_angle + 0.01 }, lawn()) == [:too_steep]
}

test "every fault is reported" {
  shed = Feature { kind: :building, name: "shed", points: [at(200, 315), at(300, 0), at(300, 600)] }
  site = Site { separation: 50, features: lawn().features + [shed] }
  expect faults(rack(0, 0, angle: 30), site) == [:too_steep, :too_close(:building, "shed", 60)]
  expect faults(rack(0, 200), site).size == 2
}

test "a building has a wall from its last corner to its first, and a line doesn't" {
  points: List<Point> = [at(-1000, 0), at(0, -1000), at(1000, 0)]
  expect faults(rack(0, 100), site_with(:building, points)) == [:too_close(:building, "it", 160)]
  expect faults(rack(0, 100), site_with(:spectators, points)) == []
}

test "a spectator line has no crowd side, even if it closes on itself" {
  ring: List<Point> = [at(-900, -900), at(900, -900), at(900, 900), at(-900, 900), at(-900, -900)]
  expect faults(rack(0, 100), site_with(:spectators, ring)) == []
  expect faults(rack(0, 100), site_with(:crowd, ring)) == [:too_close(:crowd, "it", 1060)]
}

test "a circle that lies wholly inside a building fails" {
  hall = site_with(:building, [at(-900, -900), at(900, -900), at(900, 900), at(-900, 900)])
  expect faults(rack(0, 100), hall) == [:too_close(:building, "it", 1060)]
}

type Northing = Feet where 0 <= it <= 1500
type Allowed = AimAngle where it <= 20

test "a rack that passes neither stands by the spectators nor fires over them" (
  y: Northing,
  caliber: Caliber,
  bearing: Bearing,
  angle: Allowed,
) {
  setup = Setup { x: 0, y, caliber, bearing, angle }
  if faults(setup, lawn()).is_empty() {
    expect y >= 50
    expect fallout.circle(setup).center.y >= 50 + caliber.radius
  }
}

test "a slanted wall has a building on one side, and open ground on the other" {
  hall = site_with(:building, [at(0, 0), at(4000, 0), at(0, 4000)])
  expect faults(rack(3000, 300), hall) == [:too_close(:building, "it", 560)]
  expect faults(rack(1000, 3700), hall) == []
}

test "with the least separation a rack may stand just off a line, but not on it" {
  site = Site { ..lawn(), separation: 0.01 }
  expect faults(rack(0, 0.01, angle: 20), site) == []
  expect faults(rack(0, 0, angle: 20), site) == [:too_close(:spectators, "it", 0.01)]
}

// In hundreds of feet, so that racks are often inside a crowd area, beside it and clear of it.
type Hundreds = Int where -15 <= it <= 15
type HalfWidth = Int where 1 <= it <= 12
type Gap = Feet where 0.01 <= it <= 100

// Whether the point is at least `gap` outside a rectangle whose corners are mirror images of this.
fn is_clear_of_rectangle(point: Point, corner: Point, gap: Feet) -> Bool {
  east = max(point.x.units.abs() - corner.x.units, 0)
  north = max(point.y.units.abs() - corner.y.units, 0)
  east * east + north * north >= gap.units * gap.units
}

test "a rack passes exactly when it and its fallout stay clear of where people stand" (
  position: (Hundreds, Hundreds),
  half_size: (HalfWidth, HalfWidth),
  separation: Gap,
  bearing: Bearing,
  angle: Allowed,
) {
  (x, y) = (Feet(100 * half_size.0), Feet(100 * half_size.1))
  text = "separation {separation}\ncrowd lawn {x},{y} -{x},{y} -{x},-{y} {x},-{y}"
  setup = rack(Feet(100 * position.0), Feet(100 * position.1), bearing, angle)
  circle = fallout.circle(setup)
  expect faults(setup, plan.parse(text).site).is_empty()
    == (is_clear_of_rectangle(setup.position(), at(x, y), separation)
      and is_clear_of_rectangle(circle.center, at(x, y), circle.radius + separation))
}
