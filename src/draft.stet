// The text that the designer edits, and the corrections that come back in it.
import printf
import ./fallout { Setup }
import ./lines
import ./report
import ./review { Entry }
import ./safety { is_safe }
import ./site { Site }
import ./statements { Rack }

// `ignored` explains each line that wasn't used.
pub data Corrections { setups: Map<Text, Setup>, ignored: List<Text> }

// `ignored` is from the previous draft, so that the designer can see what went wrong in it.
pub fn write(failing: [Entry], site: Site, ignored: [Text]) -> Text {
  proved require every entry in failing { not is_safe(entry.rack.setup, site) }

  var text = """
    # These racks fail. Correct their lines, then save and quit to have them checked again.
    # To give up, quit without changing a rack.
    # Fallout has to stay {statements.number(site.separation)} ft from spectator lines and buildings.
    # X is feet east and Y feet north. A bearing is clockwise from north, an angle from vertical.

    """
  for explanation in ignored {
    text += "\n# Ignored: {printf.replace_control_chars(explanation)}\n"
  }

  text + report.failures(failing)
}

// Each line stands alone, so that one slip doesn't cost the designer their other corrections.
pub fn read(text: Str, failing: [Entry]) -> Corrections {
  open_names = Set.of(failing.map(entry => entry.rack.name))
  var offered = Map<Text, List<Setup>>(), ignored = List<Text>()
  for line in lines.split(text) {
    statement = statements.parse(line) catch mistake {
      ignored.push("'{line.trim()}': {mistake.message()}")
      continue
    }

    match statement else continue {
      :rack(rack) => offered.get_or_insert(rack.name, []).push(rack.setup)
      :separation(_) | :feature(_) =>
        ignored.push("'{line.trim()}': the site can't be changed here")
    }
  }

  var setups = Map<Text, Setup>()
  for name, candidates in offered {
    if not open_names.has(name) {
      ignored.push("rack {name} isn't one of the failing racks")
    } else if candidates is [setup] {
      setups[name] = setup
    } else {
      ignored.push("rack {name} has more than one line")
    }
  }

  Corrections { setups, ignored }
}
