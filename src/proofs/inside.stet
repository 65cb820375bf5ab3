// Why `surrounds` tells the inside of an outline from the outside.
part of geometry

// At the spot that's level with the point, the cross product says how far east the wall is.
proof fn east_means_side(wall: Segment, along: Fraction, point: Point) {
  require is_east_at(wall, along, point)
  claim if wall.from.y < wall.to.y { cross(wall.from, wall.to, point) > 0 }
  claim if wall.from.y > wall.to.y { cross(wall.from, wall.to, point) < 0 }

  Fraction { part, whole } = along
  east = wall.from.x.units * (whole - part) + wall.to.x.units * part - point.x.units * whole
  prove cross(wall.from, wall.to, point) * whole == east * (wall.to.y.units - wall.from.y.units)
}

proof fn side_gives_crossing(wall: Segment, point: Point) {
  spec side = cross(wall.from, wall.to, point)
  claim if wall.from.y <= point.y < wall.to.y { crossing(wall, point) == Int(side > 0) }
  claim if wall.to.y <= point.y < wall.from.y { crossing(wall, point) == -Int(side < 0) }

  part = point.y.units - wall.from.y.units
  whole = wall.to.y.units - wall.from.y.units
  if wall.from.y <= point.y < wall.to.y and side > 0 {
    prove is_east_at(wall, Fraction { part, whole }, point)
  } else if wall.to.y <= point.y < wall.from.y and side < 0 {
    prove is_east_at(wall, Fraction { part: -part, whole: -whole }, point)
  } else if (wall.from.y <= point.y) != (wall.to.y <= point.y) {
    prove every along: Fraction { not is_east_at(wall, along, point) } by {
      if is_east_at(wall, along, point) { east_means_side(wall, along, point) }
    }
  }
}
