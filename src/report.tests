import ./fallout { PlanCoordinate }
import ./geometry { Feet }
import ./helpers { rack, upright }
import ./site { Separation }

// One rack at the origin, whose circle is centered 105 ft north of it and has a radius of 210 ft.
// The spectator lines run east to west, at these distances north.
fn among_lines(northings: [PlanCoordinate], separation: Separation) -> Review {
  var text = "separation {separation}\nrack A at 0,0 caliber 3 bearing 0 angle 10\n"
  for i, y in northings { text += "spectators L{i} -9,{y} 9,{y}\n" }
  Review(plan.parse(text))
}

fn gap_to(northing: PlanCoordinate) -> Feet { (northing - 105).abs() - 210 }

type Northings = List<PlanCoordinate> where it.size > 0

test "every shortfall is printed, or else the least clearance" (
  northings: Northings,
  separation: Separation,
) {
  review = among_lines(northings, separation)
  var shortfalls = ""
  for i, y in northings {
    if gap_to(y) < separation {
      shortfalls += "# {separation - gap_to(y)} ft short of clearing spectator line L{i}\n"
    }
  }

  if shortfalls.is_empty() {
    nearest = northings.find_min_by(y => gap_to(y)) else panic("there's a line")
    last_row = final(review).lines().last() else panic("there's a row")
    expect last_row.words().list().join(" ")
      == "# A 0.00,105.00 210.00 {gap_to(northings[nearest])} spectator line L{nearest} as planned"
  } else {
    expect unfinished(review)
      == "# Failing:\n\n{shortfalls}rack A at 0,0 caliber 3 bearing 0 angle 10\n"
  }
}

test "a tie for nearest goes to the earliest in the plan, with its own worst wind" {
  north = "spectators north -9,360 9,360\n"
  south = "spectators south -9,-300 9,-300\n"
  (features, cells) = each(
    (north + south, "spectator line north from 180 speed 10"),
    (south + north, "spectator line south calm"),
  )
  text =
    "separation 50\nwind from 180 speed 10\n{features}rack A at 0,0 caliber 3 bearing 0 angle 0"
  last_row = final(Review(plan.parse(text))).lines().last() else panic("there's a row")
  expect last_row.words().list().join(" ") == "# A 0.00,0.00 210.00 90.00 {cells} 6 mph as planned"
}

test "a tilted rack is reported at its new angle, with the planned one as its status" {
  (written, printed) = each(("0", "0"), ("2.00", "2"), ("2.50", "2.5"), ("3.25", "3.25"))
  rack_line = "rack A at 0,200 caliber 3 bearing 0 angle"
  site = "separation 50\nspectators lawn -9,0 9,0\ncrowd lawn -9,0 9,0 0,-9\n"
  var review = Review(plan.parse("{site}{rack_line} {written}"))
  review.tilt()
  last_row = final(review).lines().last() else panic("there's a row")
  expect last_row.words().list().join(" ")
    == "# A 0.00,263.00 210.00 53.00 spectator line lawn tilted from {printed}"
  expect unfinished(review)
    == "# Corrected and passing, but not saved in the plan:\n\n{rack_line} 6\n\n"
}

test "a correction that wasn't checked is listed as such, in place of the rack's old line" {
  racks = ["A", "B", "C", "D"].map(name => upright(name, "0,200")).join("")
  var review = Review(plan.parse("separation 50\nspectators lawn -9,0 9,0\n{racks}"))
  review.correct(Map.of_pairs([("A", rack(0, 300))]))
  expect unfinished(review, Map.of_pairs([("B", rack(0, 200)), ("C", rack(0, 400))])) == """
    # Corrected and passing, but not saved in the plan:

    {upright("A", "0,300")}
    # Corrected, but not checked, and not saved in the plan:

    {upright("C", "0,400")}
    # Failing:

    # 60.00 ft short of clearing spectator line lawn
    {upright("B", "0,200")}
    # 60.00 ft short of clearing spectator line lawn
    {upright("D", "0,200")}
    """
}
