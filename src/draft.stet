// The text that the designer edits, and the corrections that come back in it.
import ./fallout { Setup }
import ./grammar { racks_among, statements_in }
import ./lines
import ./report
import ./review { Entry, Review, preserves }
import ./site { Name }
import ./statements { Rack, Statement, number }
import ./writer { Writer }

part proofs/draft

// `ignored` quotes each line that wasn't used, and says why.
pub data Corrections { setups: Map<Text, Setup>, ignored: List<Text> }

// A line of a saved draft, and what it says.
data Line { text: Str, content: Content }

type Content = nothing | rack(Rack) | unusable(reason: Text)

// Whether no line of the text is for a rack that passes, as the racks now stand.
pub spec fn omits_passed_racks(text: [u8], review: Review) -> Bool {
  every rack in racks_among(statements_in(text)) {
    every entry in review.entries {
      if entry.passes() { entry.rack.name != rack.name }
    }
  }
}

// `ignored` is from the previous draft, so that the designer can see what went wrong in it.
pub fn write(review: Review, ignored: [Text]) -> Text {
  // Apart from comments, it has each failing rack's line and nothing else.
  claim statements_in(result) == review.failing().map(entry => some(Statement.rack(entry.rack)))
  claim omits_passed_racks(result, review) by {
    failing_names_differ(result, review, review.failing())
  }

  separation = number(review.site.separation)
  var out = Writer()
  out.add_comment(
    "These racks fail. Correct their lines, then save and quit to have them checked again."
  )
  out.add_comment("To give up, quit without changing a rack.")
  out.add_comment(
    "Fallout has to stay {separation} ft from spectator lines, crowd areas and buildings."
  )
  out.add_comment(
    "X is feet east and Y feet north. A bearing is clockwise from north, an angle from vertical."
  )
  if not ignored.is_empty() { out.add_blank_line() }
  for explanation in ignored { out.add_comment("Ignored: {explanation}") }

  report.add_failures(edit out, review.failing())
  out.text
}

// The setups that the lines among `racks` give to this name.
pub spec fn setups_for(name: Str, racks: [Rack]) -> [Setup] {
  racks.flat_map(rack => if rack.name == name { [rack.setup] } else { [] })
}

pub spec fn is_used(line: [u8], setups: Map<Text, Setup>) -> Bool {
  grammar.statement_in(line) is some(:rack(rack)) and setups.has(rack.name)
}

pub spec fn is_quoted(line: [u8], ignored: [Text]) -> Bool {
  any explanation in ignored { explanation.bytes.starts_with("'" + line.trim() + "': ") }
}

// Each line stands alone, so that one slip doesn't cost the designer their other corrections.
pub fn read(text: Str, failing: [Entry]) -> Corrections {
  // A correction is used exactly if it's for a failing rack, and is the only line for that rack.
  claim every name: Text {
    written = setups_for(name, racks_among(statements_in(text)))
    counts = written.size == 1 and failing.any(entry => entry.rack.name == name)
    result.setups.get(name) == if counts { some(written[0]) } else { none }
  }

  // The harm that must never happen: something that was typed is neither used nor quoted back.
  claim every line in lines.lines_in(text) {
    grammar.says_nothing(line) or is_used(line, result.setups) or is_quoted(line, result.ignored)
  }

  saved = lines.split(text).map(line => Line { text: line, content: content_of(line) })
  prove saved.map(line => line.text.bytes) == lines.lines_in(text)
  offered = offered_setups(saved)
  open_names = Set.of(failing.map(entry => entry.rack.name))
  setups = accepted_setups(offered, open_names)

  var ignored = List<Text>()
  for index, line in saved {
    invariant every earlier in lines.lines_in(text)[..index] {
      grammar.says_nothing(earlier) or is_used(earlier, setups) or is_quoted(earlier, ignored)
    }

    prove line.text == lines.lines_in(text)[index] and line.follows_grammar()
    reason = why_ignored(line, open_names, offered) else continue
    ignored.push("'{line.text.trim()}': {reason}")
    prove is_quoted(line.text, ignored)
  }

  Corrections { setups, ignored }
}

fn content_of(line: Str) -> Content {
  claim Line { text: line, content: result }.follows_grammar()

  statement = statements.parse(line) catch mistake { return :unusable(mistake.message()) }
  match statement else return :nothing {
    :rack(rack) => :rack(rack)
    :separation(_) | :wind(_) | :feature(_) => :unusable("the site can't be changed here")
  }
}

// The setups that the lines give to each name.
fn offered_setups(saved: [Line]) -> Map<Text, List<Setup>> {
  proved require every line in saved { line.follows_grammar() }

  spec texts = saved.map(line => line.text.bytes)
  claim every name: Text {
    (result.get(name) else []) == setups_for(name, racks_among(grammar.said_by(texts)))
  }

  claim every line in saved { line.is_among(result) }

  var offered = Map<Text, List<Setup>>()
  for index, line in saved {
    spec racks = racks_among(grammar.said_by(texts[..index]))

    invariant every name: Text { (offered.get(name) else []) == setups_for(name, racks) }
    invariant every earlier in saved[..index] { earlier.is_among(offered) }

    proof one_more_line(texts, index)
    if line.content is :rack(rack) { offered.get_or_insert(rack.name, []).push(rack.setup) }
  }

  offered
}

fn accepted_setups(offered: Map<Text, List<Setup>>, open_names: Set<Name>) -> Map<Text, Setup> {
  claim every name: Text {
    candidates = offered.get(name) else []
    counts = open_names.has(name) and candidates.size == 1
    result.get(name) == if counts { some(candidates[0]) } else { none }
  }

  var setups = Map<Text, Setup>()
  for name, candidates in offered {
    if open_names.has(name) and candidates is [setup] { setups[name] = setup }
  }

  setups
}

// Returns none for a line that's used, or that says nothing.
fn why_ignored(line: Line, open_names: Set<Name>, offered: Map<Text, List<Setup>>) -> Text? {
  proved require line.follows_grammar() and line.is_among(offered)

  spec used = accepted_setups(offered, open_names)
  claim (result is none) == (grammar.says_nothing(line.text) or is_used(line.text, used))

  match line.content {
    :nothing => none
    :unusable(reason) => reason
    :rack(rack) if not open_names.has(rack.name) =>
      "rack {rack.name} isn't one of the failing racks"
    :rack(rack) if offered.get(rack.name) is some([_, _, ..]) =>
      "rack {rack.name} has more than one line"
    :rack(_) => none
  }
}
