// The text that the designer edits, and the corrections that come back in it.
import ./fallout { Setup }
import ./grammar { racks_among, statements_in }
import ./lines
import ./report
import ./review { Entry, Review, preserves }
import ./site { Name }
import ./statements { Rack, Statement, number }
import ./writer { Writer }

part proofs/draft

// `ignored` quotes each line that wasn't used, and says why.
pub data Corrections { setups: Map<Text, Setup>, ignored: List<Text> }

// Whether no line of the text is for a rack that passes, as the racks now stand.
pub spec fn omits_passed_racks(text: [u8], review: Review) -> Bool {
  every rack in racks_among(statements_in(text)) {
    every entry in review.entries {
      if entry.passes() { entry.rack.name != rack.name }
    }
  }
}

// `ignored` is from the previous draft, so that the designer can see what went wrong in it.
pub fn write(review: Review, ignored: [Text]) -> Text {
  // Apart from comments, it has each failing rack's line and nothing else.
  claim statements_in(result) == review.failing().map(entry => some(Statement.rack(entry.rack)))
  claim omits_passed_racks(result, review) by {
    failing_names_differ(result, review, review.failing())
  }

  separation = number(review.site.separation)
  var out = Writer()
  out.add_comment(
    "These racks fail. Correct their lines, then save and quit to have them checked again."
  )
  out.add_comment("To give up, quit without changing a rack.")
  out.add_comment(
    "Fallout has to stay {separation} ft from spectator lines, crowd areas and buildings."
  )
  out.add_comment(
    "X is feet east and Y feet north. A bearing is clockwise from north, an angle from vertical."
  )
  if not ignored.is_empty() { out.add_blank_line() }
  for explanation in ignored { out.add_comment("Ignored: {explanation}") }

  report.add_failures(edit out, review.failing())
  out.text
}

// The setups that the lines among `racks` give to this name.
pub spec fn setups_for(name: Str, racks: [Rack]) -> [Setup] {
  racks.flat_map(rack => if rack.name == name { [rack.setup] } else { [] })
}

pub spec fn is_used(line: [u8], setups: Map<Text, Setup>) -> Bool {
  grammar.statement_in(line) is some(:rack(rack)) and setups.has(rack.name)
}

pub spec fn is_quoted(line: [u8], ignored: [Text]) -> Bool {
  any explanation in ignored { explanation.bytes.starts_with("'" + line.trim() + "': ") }
}

// Each line stands alone, so that one slip doesn't cost the designer their other corrections.
pub fn read(text: Str, failing: [Entry]) -> Corrections {
  // A correction is used exactly if it's for a failing rack, and is the only line for that rack.
  claim every name: Text {
    written = setups_for(name, racks_among(statements_in(text)))
    counts = written.size == 1 and failing.any(entry => entry.rack.name == name)
    result.setups.get(name) == if counts { some(written[0]) } else { none }
  }

  // The harm that must never happen: something that was typed is neither used nor quoted back.
  claim every line in lines.lines_in(text) {
    grammar.says_nothing(line) or is_used(line, result.setups) or is_quoted(line, result.ignored)
  }

  open_names = Set.of(failing.map(entry => entry.rack.name))
  var setups = Map<Text, Setup>()
  for name, candidates in offered_setups(text) {
    if open_names.has(name) and candidates is [setup] { setups[name] = setup }
  }

  var ignored = List<Text>()
  for index, line in lines.split(text) {
    invariant every earlier in lines.lines_in(text)[..index] {
      grammar.says_nothing(earlier) or is_used(earlier, setups) or is_quoted(earlier, ignored)
    }

    reason = why_ignored(line, open_names, setups) else continue
    ignored.push("'{line.trim()}': {reason}")
    prove is_quoted(line, ignored)
  }

  Corrections { setups, ignored }
}

fn offered_setups(text: Str) -> Map<Text, List<Setup>> {
  claim every name: Text {
    (result.get(name) else []) == setups_for(name, racks_among(statements_in(text)))
  }

  var offered = Map<Text, List<Setup>>()
  for index, line in lines.split(text) {
    spec racks = racks_among(grammar.said_by(lines.lines_in(text)[..index]))

    invariant every name: Text { (offered.get(name) else []) == setups_for(name, racks) }

    proof one_more_line(lines.lines_in(text), index)
    statement = statements.parse(line) catch _ { continue }
    if statement is some(:rack(rack)) { offered.get_or_insert(rack.name, []).push(rack.setup) }
  }

  offered
}

// Returns none for a line that's used, or that says nothing.
fn why_ignored(line: Str, open_names: Set<Name>, used: Map<Text, Setup>) -> Text? {
  claim (result is none) == (grammar.says_nothing(line) or is_used(line, used))

  statement = statements.parse(line) catch mistake { return mistake.message() }
  match try statement {
    :rack(rack) if used.has(rack.name) => none
    :rack(rack) if open_names.has(rack.name) => "rack {rack.name} has more than one line"
    :rack(rack) => "rack {rack.name} isn't one of the failing racks"
    :separation(_) | :wind(_) | :feature(_) => "the site can't be changed here"
  }
}
