import ./plan
import ./site { Kind }

type Small = Int where 0 <= it <= 2
type Spot = (Int, Int)
type Written = List<(Small, Small)> where 3 <= it.size <= 7

// On that grid, edges can only cross at a whole number of these steps along each of them.
const steps = 120

// The spots along an edge, in those steps.
fn spots_on(from: Spot, to: Spot) -> Set<Spot> {
  Set.of(List.filled_by(steps + 1, i => {
    (from.0 * (steps - i) + to.0 * i, from.1 * (steps - i) + to.1 * i)
  }))
}

// A plain model, which walks along the edges and notes the spots that they share.
fn follows_rules(written: [Spot]) -> Bool {
  var corners = List<Spot>()
  for spot in written {
    if corners.last() != spot { corners.push(spot) }
  }

  if corners.last() == corners.first() { _ = corners.pop() }

  count = corners.size
  edges = List.filled_by(count, i => spots_on(corners[i], corners[(i + 1) % count]))
  for j in 0..count {
    for i in 0..j {
      are_neighbors = j - i == 1 or j - i == count - 1
      if edges[i].intersection(edges[j]).size != Int(are_neighbors) { return false }
    }
  }

  count >= 3
}

fn plan_with(kind: Kind, points: Str) -> Text {
  "separation 50\nspectators lawn 0,0 1,0\n{kind.name} it {points}\n"
    + "rack A at 0,300 caliber 3 bearing 0 angle 0\n"
}

fn refusal_of(text: Str) -> Text? {
  _ = plan.parse(text) catch e { return e.message() }
  none
}

fn expect_verdict(points: Str, is_fine: Bool) {
  for kind in Kind.all {
    text = plan_with(kind, points)
    if is_fine or kind is :spectators {
      expect plan.parse(text).format().text == text
    } else {
      expect refusal_of(text) is some(message)
        and message.starts_with("line 3: ")
        and message.contains("outline")
    }
  }
}

// On so small a grid, corners often repeat, line up or land on another edge.
test "a plan is refused exactly when its outline breaks the rules" (written: Written) {
  spots: List<Spot> = written.map(((x, y)) => (Int(x), Int(y)))
  expect_verdict(spots.map(((x, y)) => "{x},{y}").join(" "), follows_rules(spots))
}

test "either direction, a concave shape, a corner along an edge and repeats are all fine" {
  points = each(
    "0,0 9,0 0,9",
    "0,0 0,9 9,0",
    "0,0 8,0 8,4 4,4 4,8 0,8",
    "4,0 9,0 0,9 0,0 2,0",
    "0,0 0,0 9,0 9,0 9,0 0,9 0,0 0,0",
    "0,0 400,0 400,-400 200,-0.01 0,-400",
    "0,0 9,0 9,5 6,5 6,1 3,1 3,5 0,5",
    "-10000000,-10000000 10000000,10000000 9999999.99,9999999.98",
  )
  expect_verdict(points, true)
}

test "too few corners, a crossing, a touch and doubling back are all refused" {
  points = each(
    "0,0 9,9",
    "0,0 9,9 0,0",
    "0,0 9,9 9,9 0,0",
    "0,0 2000,0 0,2000 2000,2000",
    "0,0 400,0 400,-400 200,0 0,-400",
    "0,0 4,4 8,0 8,8 4,4 0,8",
    "0,0 9,0 0,9 0,0 9,0 0,9",
    "0,0 9,0 5,0 5,5",
    "0,0 5,0 5,5 9,0",
    "-10000000,-10000000 10000000,10000000 9999999.99,9999999.99",
  )
  expect_verdict(points, false)
}
