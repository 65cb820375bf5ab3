// Values that the tests of several modules build.
import vectors { Vec3 }
import ./calibers { AimAngle }
import ./fallout { Bearing, PlanCoordinate, Setup }
import ./geometry { Coordinate, Point }

pub fn at(x: Coordinate, y: Coordinate) -> Point { Point { x, y } }

pub fn vector(point: Point) -> Vec3<F64> { Vec3 { x: F64(point.x), y: F64(point.y), z: 0.0 } }

// A 3-inch rack. Its circle has a radius of 210 ft, and shifts 10.5 ft for each degree, up to 20.
pub fn rack(
  x: PlanCoordinate,
  y: PlanCoordinate,
  bearing: Bearing = 0,
  angle: AimAngle = 0,
) -> Setup {
  Setup { x, y, caliber: :three, bearing, angle }
}

// The plan's line for a rack that fires straight up.
pub fn upright(name: Str, position: Str, caliber: Str = "3") -> Text {
  "rack {name} at {position} caliber {caliber} bearing 0 angle 0\n"
}
