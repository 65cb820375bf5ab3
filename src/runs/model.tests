// Compares whole sessions, with and without --tilt, against a plain model of the rules.
import server/scenarios { run_command }
import ../main { drafts_shown, racks_in, with_editor }
import ./fixtures { lawn_crowd, site_lines }

// Ways to set up a rack, on either side of the limits for distance and angle.
table Placing | setup: Str                              | passes: Bool {
  just_clear  | "0,260 caliber 3 bearing 0 angle 0"     | true
  steepest    | "0,900 caliber 8 bearing 0 angle 10"    | true
  too_close   | "0,259.99 caliber 3 bearing 0 angle 0"  | false
  too_steep   | "0,900 caliber 8 bearing 0 angle 10.01" | false
  raised      | "0,259.99 caliber 3 bearing 0 angle 1"  | true
  sideways    | "0,259.99 caliber 3 bearing 90 angle 0" | false
}

table after_tilting(placing: Placing) -> Placing {
  :too_close => :raised
  :too_steep => :steepest
  else       => placing
}

// The line that a reply has for each of the racks R0 to R3, if any. The plan only has the first
// three.
type Reply = [Placing?; 4]
type Replies = List<Reply> where it.size <= 4

fn placed(rack: Int, placing: Placing) -> Text { "rack R{rack} at {placing.setup}\n" }

fn all_placed(racks: [Placing]) -> Text {
  List.filled_by(racks.size, i => placed(i, racks[i])).join("")
}

// Its comment keeps it from being the same text as the round before.
fn reply_text(round: Int, reply: Reply) -> Text {
  var text = "# Round {round}\r"
  for i, line in reply {
    if line is some(placing) { text += placed(i, placing) }
  }

  text
}

test "a whole session agrees with a plain model" (
  planned: [Placing; 3],
  tilts: Bool,
  replies: Replies,
) with scenarios {
  var racks = planned.map(rack => if tilts { after_tilting(rack) } else { rack })
  var shown = List<Text>()
  while racks.any(rack => not rack.passes) {
    reply = replies.get(shown.size)
    shown.push(
      List.filled_by(3, i => if racks[i].passes { "" } else { placed(i, racks[i]) }).join("")
    )

    var is_reopened = false
    for i, line in reply else break {
      placing = line else continue
      is_ignored = i == 3 or racks[i].passes
      if is_ignored or racks[i] != placing { is_reopened = true }
      if not is_ignored { racks[i] = placing }
    }

    if not is_reopened { break }
  }

  texts = List.filled_by(replies.size, round => reply_text(round, replies[round]))
  command = if tilts { "--tilt show" } else { "show" }
  lines = all_placed(planned) + if tilts { lawn_crowd } else { "" }
  with_editor(site_lines + lines, texts, () => {
    outcome = run_command(command)
    expect drafts_shown().map(text => racks_in(text)) == shown
    if racks.all(rack => rack.passes) {
      expect outcome.exit_code == 0 and outcome.stdout.starts_with(site_lines)
      expect racks_in(outcome.stdout) == all_placed(racks)
    } else {
      expect outcome.exit_code == 1 and outcome.stdout == ""
    }
  })
}
