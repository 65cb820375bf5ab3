// What the designer reads. All but the plan's own lines are comments, so that the final layout can
// be checked again as it is.
import unicode
import ./checking { Fault }
import ./fallout { Setup }
import ./grammar { statements_in }
import ./margins
import ./plan { Plan }
import ./review { Entry, Review }
import ./safety { is_safe }
import ./site { Site }
import ./statements { Rack, Statement, number }
import ./winds { Wind }
import ./writer { Writer }

// Each rack's line, below its faults.
pub fn add_failures(edit out: Writer, entries: [Entry]) {
  claim statements_in(out.text)
    == statements_in(old out.text) + entries.map(entry => some(Statement.rack(entry.rack)))

  for entry in entries {
    out.add_blank_line()
    for fault in entry.faults { out.add_comment(describe(fault, entry.rack.setup)) }
    out.add(:rack(entry.rack))
  }
}

fn describe(fault: Fault, setup: Setup) -> Text {
  match fault {
    :too_steep => "angle {number(setup.angle)} is over the maximum of"
      + " {number(setup.caliber.max_angle)} for caliber {number(setup.caliber.inches)}"
    :too_close(kind, name, shortfall, wind) => "{shortfall} ft short of clearing {kind.noun} {name}"
      + if wind is some(worst) { " in wind {describe_wind(worst)}" } else { "" }
  }
}

fn describe_wind(wind: Wind) -> Text {
  "from {statements.direction_word(wind.from)} speed {number(wind.speed)}"
}

// Where things stand when a run ends without a layout. The corrections aren't saved anywhere else.
// `unchecked` has any that a signal kept from being checked. This is empty if every rack passed as
// planned.
pub fn unfinished(review: Review, unchecked: Map<Text, Setup> = Map()) -> Text {
  claim every entry in review.entries {
    if not entry.passes() {
      setup = unchecked.get(entry.rack.name) else entry.rack.setup
      statements_in(result).has(some(Statement.rack(Rack { ..entry.rack, setup })))
    } else if entry.status is not :as_planned {
      statements_in(result).has(some(Statement.rack(entry.rack)))
    }
  }

  var mended = List<Rack>(), changed = List<Rack>(), failing = List<Entry>()
  for i, entry in review.entries {
    invariant every earlier in review.entries[..i] {
      if earlier.passes() {
        earlier.status is :as_planned or mended.has(earlier.rack)
      } else {
        setup = unchecked.get(earlier.rack.name) else earlier.rack.setup
        changed.has(Rack { ..earlier.rack, setup })
          or (setup == earlier.rack.setup and failing.has(earlier))
      }
    }

    if entry.passes() {
      if entry.status is not :as_planned { mended.push(entry.rack) }
    } else if unchecked.get(entry.rack.name) is some(setup) and setup != entry.rack.setup {
      changed.push(Rack { ..entry.rack, setup })
    } else {
      failing.push(entry)
    }
  }

  var out = Writer()
  add_racks(edit out, "Corrected and passing, but not saved in the plan:", mended)
  add_racks(edit out, "Corrected, but not checked, and not saved in the plan:", changed)
  if not failing.is_empty() { out.add_comment("Failing:") }
  add_failures(edit out, failing)
  out.text
}

fn add_racks(edit out: Writer, heading: Str, racks: [Rack]) {
  claim statements_in(out.text)
    == statements_in(old out.text) + racks.map(rack => some(Statement.rack(rack)))

  if racks.is_empty() { return }
  out.add_comment(heading)
  out.add_blank_line()
  for rack in racks { out.add(:rack(rack)) }
  out.add_blank_line()
}

// The final layout, and then a table of how each rack passes.
pub fn final(review: Review) -> Text {
  proved require every entry in review.entries { is_safe(entry.rack.setup, review.site) }
  claim grammar.describes(result, review.layout())

  var headings: List<Text> = ["rack", "fallout center", "radius", "clearance", "nearest"]
  var alignments: List<unicode.Align> = [:left, :right, :right, :right, :left]
  if not review.site.winds.is_empty() {
    headings += ["worst wind", "wind limit"]
    alignments += [:left, :right]
  }

  var rows: List<List<Text>> = [headings + ["status"]]
  for entry in review.entries { rows.push(row(entry, review.site)) }

  var out = review.layout().format()
  out.add_blank_line()
  out.add_comment(
    "Every rack passes, with a clearance of at least {number(review.site.separation)} ft."
  )
  if not review.site.features.any(feature => feature.kind is :crowd) {
    out.add_comment("No crowd area is given, so a rack behind a spectator line isn't noticed.")
  }

  for line in unicode.format_table(rows, alignments).lines() { out.add_comment(line) }

  out.text
}

// The tool reads its own output as exactly the site and the racks that it checked.
pub proof fn final_reads_back(review: Review, layout: Plan, text: Text) {
  require review.all_pass(), layout == review.layout(), layout.is_valid(), text == final(review)
  claim plan.parse(text) == layout
}

fn row(entry: Entry, site: Site) -> List<Text> {
  proved require is_safe(entry.rack.setup, site)

  setup = entry.rack.setup
  circle = fallout.circle(setup)
  (index, worst) = margins.nearest(setup, site)
  nearest = site.features[index]
  var cells: List<Text> = [
    entry.rack.name,
    "{circle.center.x},{circle.center.y}",
    "{circle.radius}",
    "{worst.clearance}",
    "{nearest.kind.noun} {nearest.name}",
  ]
  if not site.winds.is_empty() {
    cells.push(if worst.wind is some(wind) { describe_wind(wind) } else { "calm" })
    cells.push("{margins.wind_limit(setup, site)} mph")
  }

  cells.push(match entry.status {
    :as_planned => "as planned"
    :tilted(planned) => "tilted from {number(planned)}"
    :corrected => "corrected"
  })

  cells
}
