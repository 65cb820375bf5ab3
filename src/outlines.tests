import ./plan
import ./site { Kind }

type Small = Int where 0 <= it <= 2
type Spot = (Int, Int)
type Written = List<(Small, Small)> where 3 <= it.size <= 7

// On that grid, sides can only cross at a whole number of these steps along each of them.
const steps = 120

// The spots along a side, in those steps.
fn spots_on(from: Spot, to: Spot) -> Set<Spot> {
  Set.of(List.filled_by(steps + 1, i => {
    (from.0 * (steps - i) + to.0 * i, from.1 * (steps - i) + to.1 * i)
  }))
}

// A plain model, which walks along the sides and notes the spots that they share.
fn follows_rules(written: [Spot]) -> Bool {
  var corners = List<Spot>()
  for spot in written {
    if corners.last() != spot { corners.push(spot) }
  }

  if corners.last() == corners.first() { _ = corners.pop() }

  count = corners.size
  sides = List.filled_by(count, i => spots_on(corners[i], corners[(i + 1) % count]))
  for j in 0..count {
    for i in 0..j {
      are_neighbors = j - i == 1 or j - i == count - 1
      if sides[i].intersection(sides[j]).size != Int(are_neighbors) { return false }
    }
  }

  count >= 3
}

fn plan_with(kind: Kind, points: Str) -> Text {
  "separation 50\nspectators lawn 0,0 1,0\n{kind.name} it {points}\n"
}

fn expect_verdict(points: Str, is_allowed: Bool) {
  for kind in Kind.all {
    text = plan_with(kind, points)
    if is_allowed or kind is :spectators {
      expect plan.parse(text).format().text == text
    } else {
      expect plan.parse(text) fails :bad_line(3, _)
    }
  }
}

// On so small a grid, corners often repeat, line up or land on another side.
test "a plan is refused exactly when its outline breaks the rules" (written: Written) {
  spots: List<Spot> = written.map(((x, y)) => (Int(x), Int(y)))
  expect_verdict(spots.map(((x, y)) => "{x},{y}").join(" "), follows_rules(spots))
}
