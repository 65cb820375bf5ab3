import ./plan
import ./review { Review }

const rack_a = "rack A at 0,300 caliber 3 bearing 0 angle 0\n"
const rack_b = "rack B at 0,200 caliber 3 bearing 0 angle 0\n"
const rack_c = "rack C at 0,900 caliber 6 bearing 0 angle 16\n"

// Only A passes.
fn sample() -> Review {
  Review(plan.parse("separation 50\nspectators lawn -500,0 500,0\n{rack_a}{rack_b}{rack_c}"))
}

fn read_sample(text: Str) -> Corrections { read(text, sample().failing()) }

test "a draft has the failing racks with their faults, and no other rack" {
  text = write(sample(), [])
  expect text.lines().filter(line => line.starts_with("rack")) == [rack_b.trim(), rack_c.trim()]
  expect text.contains("# 60.00 ft short of clearing spectator line lawn\n{rack_b}")
  expect text.contains("# angle 16 is over the maximum of 15 for caliber 6\n{rack_c}")
}

test "an untouched draft changes nothing, whatever it says was ignored" (ignored: List<Text>) {
  var review = sample()
  corrections = read_sample(write(review, ignored + ["\n{rack_a}"]))
  expect corrections.setups.keys() == ["B", "C"] and corrections.ignored == []

  review.correct(corrections.setups)
  expect review == sample()
}

test "a slip in one line doesn't lose the others" {
  corrections = read_sample(rack_b.replace("0,200", "0,2o0") + rack_c.replace("16", "15"))
  expect corrections.setups.keys() == ["C"] and corrections.setups.get("C")?.angle == 15
  expect corrections.ignored is [explanation] and explanation.contains("'0,2o0' isn't a point")
}

test "a passed rack, a new rack and the site can't be edited" {
  corrections = read_sample("separation 1\n" + rack_a + rack_a.replace("A", "Z"))
  expect corrections.setups.is_empty()
  expect corrections.ignored == [
    "'separation 1': the site can't be changed here",
    "'{rack_a.trim()}': rack A isn't one of the failing racks",
    "'{rack_a.replace("A", "Z").trim()}': rack Z isn't one of the failing racks",
  ]
}

test "a draft can't add or change a crowd area" {
  line = "crowd lawn 0,0 9,0 9,9"
  expect read_sample(line)
    == Corrections { setups: Map(), ignored: ["'{line}': the site can't be changed here"] }
}

test "a draft can't add or change a wind" {
  line = "wind from any speed 0"
  expect read_sample(line)
    == Corrections { setups: Map(), ignored: ["'{line}': the site can't be changed here"] }
}

test "neither of two lines for one rack is used" {
  both = [rack_b.trim(), "rack B at 0,400 caliber 3 bearing 0 angle 0"]
  ignored = both.map(line => "'{line}': rack B has more than one line")
  expect read_sample(both.join("\n")) == Corrections { setups: Map(), ignored }
}

test "a comment that ends in a lone CR doesn't hide the correction after it" {
  expect read_sample("# moved\r{rack_b}").setups.keys() == ["B"]
}

const harbor: [u8] = embed "../harbor.plan"

test "the sample plan is corrected as README.md describes" {
  var review = Review(plan.parse(harbor.utf8_lossy()))
  text = write(review, [])
  expect text.ends_with("""
    # 122.48 ft short of clearing building boathouse
    rack A2 at 200,0 caliber 3 bearing 60 angle 10

    # angle 18 is over the maximum of 15 for caliber 6
    rack B1 at -100,0 caliber 6 bearing 0 angle 18

    """)

  saved = text.replace("bearing 60", "bearing 330").replace("angle 18", "angle 12")
  review.correct(read(saved, review.failing()).setups)
  expect review.all_pass()
}
