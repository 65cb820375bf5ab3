import ./helpers { rack }
import ./plan

// A passes, and B and C are 60 ft short.
fn sample() -> Review {
  Review(plan.parse("""
    separation 50
    spectators lawn -500,0 500,0
    crowd lawn -500,-500 500,-500 0,-900
    rack A at 0,300 caliber 3 bearing 0 angle 0
    rack B at 0,200 caliber 3 bearing 0 angle 0
    rack C at 0,200 caliber 3 bearing 0 angle 0
    """))
}

test "corrected racks are checked again" {
  var review = sample()
  review.correct(Map.of_pairs([("B", rack(0, 260)), ("C", rack(0, 250))]))
  expect review.entries.map(entry => entry.status) == [:as_planned, :corrected, :corrected]
  expect review.failing().map(entry => entry.faults)
    == [[:too_close(:spectators, "lawn", 10, none)]]

  review.correct(Map.of_pairs([("B", rack(0, 0)), ("C", rack(0, 400))]))
  expect review.all_pass()
  expect review.layout().racks.map(placed => placed.setup.y) == [300, 260, 400]
}

test "a rack that passed, an unknown rack and an unchanged one are left alone" (setup: Setup) {
  var review = sample()
  review.correct(Map.of_pairs([("A", setup), ("Z", setup), ("B", rack(0, 200))]))
  expect review == sample()
}

test "only a failing rack that an angle can mend is tilted" {
  var review = sample()
  review.correct(Map.of_pairs([("C", rack(0, 0))]))
  before = review.entries
  review.tilt()
  tilted = Rack { name: "B", setup: Setup { ..rack(0, 200), angle: 6 } }
  expect review.entries
    == [before[0], Entry { rack: tilted, faults: [], status: :tilted(0) }, before[2]]
}
