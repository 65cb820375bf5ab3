// These tests run the real main on a simulated machine.
import io
import system
import tasks
import unix
import server/scenarios { CommandResult, run_command, start_command }
import ./helpers { upright }

const site_lines =
  "separation 50\nspectators lawn -500,0 500,0\nbuilding barn 900,0 990,0 900,900\n"

const safe_a = "rack A at 0,300 caliber 3 bearing 0 angle 10\n"
const safe_b = "rack B at 600,500 caliber 2 bearing 90 angle 0\n"
const unsafe_c = "rack C at 0,500 caliber 4 bearing 180 angle 16\n"

test "a layout that passes is printed with its report" with scenarios {
  report = """
    # Every rack passes, with a clearance of at least 50 ft.
    # No crowd area is given, so a rack behind a spectator line isn't noticed.
    # rack  fallout center  radius  clearance  nearest              status
    # A        0.00,405.00  210.00     195.00  spectator line lawn  as planned
    # B      600.00,500.00  140.00     160.00  building barn        as planned
    """
  with_plan(site_lines + safe_a + safe_b, () => {
    expect run_command("show")
      == CommandResult { stdout: "{site_lines}{safe_a}{safe_b}\n{report}\n" }
  })
}

test "the output is a plan that passes again" with scenarios {
  with_plan(site_lines + each(safe_a, safe_a + safe_b), () => {
    first = run_command("show")
    scenarios.write_file("final", first.stdout)
    expect first.exit_code == 0 and run_command("final") == first
  })
}

test "without an editor, failing racks are written out with their shortfalls" with scenarios {
  stderr = """
    # Failing:

    # angle 16 is over the maximum of 15 for caliber 4
    # 54.00 ft short of clearing spectator line lawn
    {unsafe_c}
    mortars: no final layout: neither VISUAL nor EDITOR names an editor to correct racks in

    """
  with_plan(site_lines + safe_a + unsafe_c, () => {
    expect run_command("show") == CommandResult { exit_code: 1, stderr }
  })
}

test "a rack after a comment that ends in a lone CR is checked" with scenarios {
  unsafe_b = "rack B at 0,0 caliber 3 bearing 0 angle 0\n"
  with_plan(site_lines + "rack A at 0,900 caliber 3 bearing 0 angle 0 # ok\r{unsafe_b}", () => {
    outcome = run_command("show")
    expect outcome.exit_code == 1 and outcome.stdout == "" and racks_in(outcome.stderr) == unsafe_b
  })
}

test "a plan that's missing or wrong is refused" with scenarios {
  with_plan(site_lines + safe_a + safe_a, () => {
    expect run_command("x")
      == CommandResult { exit_code: 2, stderr: "mortars: \"x\": no such file or folder\n" }
    expect run_command("show")
      == CommandResult { exit_code: 2, stderr: "mortars: line 5: there's already a rack A\n" }
    expect run_command("").exit_code == 2
  })
}

test "a reader that goes away ends the tool with 141" with scenarios {
  with_plan(site_lines + safe_a, () => {
    process = start_command("show")
    process.close_output()
    expect process.wait_for_exit(1m) == 141
  })
}

const unsafe_d = "rack D at 100,200 caliber 3 bearing 0 angle 0\n"
const c_and_d_fail = site_lines + unsafe_c + safe_a + unsafe_d
const mended_c = "rack C at 0,500 caliber 4 bearing 0 angle 15\n"
const mended_d = "rack D at 100,260 caliber 3 bearing 0 angle 0\n"

// Stands in for the editor. In each round it keeps a copy of the draft, and saves that round's
// reply in its place. It exits with 1 if there's no reply, or after saving one that says to. It
// prints whatever is in the file `chatter`, and stays open if the reply says to.
fn fake_editor() -> u8 {
  file = Env.get("APP_FILE") else panic("the library passes the draft's path in this variable")
  var round = 0
  while io.exists("./draft-{round}") { round += 1 }
  io.save("./draft-{round}", io.read("{file}"))
  if io.exists("./chatter") { print_as_in_shell(io.read_text("./chatter")) }
  if not io.exists("./reply-{round}") { return 1 }

  reply = io.read_text("./reply-{round}")
  io.save("{file}", reply)
  if reply.contains("# stay open") { _ = tasks.sleep(1h) }
  if reply.contains("# abort") { 1 } else { 0 }
}

// The fake is started in place of `sh -c`, so it has to redirect its own output when it's told to.
fn print_as_in_shell(text: Str) {
  if Env.args().any(word => word.contains("exec >&2;")) {
    io.print_error(text)
  } else {
    io.write_stdout(text)
  }
}

// Runs the scene on a machine whose file `show` has this plan, with no editor set.
fn with_plan(text: Str, scene: fn()) {
  scenarios.run(main, autostart: false, files: [("show", text)], scene)
}

// The same, with an editor that saves one of the replies in each round. The plan mustn't change.
fn with_editor(text: Str, replies: [Text], scene: fn()) {
  scenarios.run(
    main,
    autostart: false,
    settings: ["EDITOR=edit"],
    other_programs: _ => fake_editor() catch e { panic("{e}") },
    () => {
      scenarios.write_file("show", text)
      scenarios.write_file("/tmp/other", "")
      for round, reply in replies { scenarios.write_file("reply-{round}", reply) }

      scene()
      expect scenarios.read_file("show") == text
    },
  )
}

// The drafts that the editor has been given so far.
fn drafts_shown() -> List<Text> {
  var drafts = List<Text>()
  while scenarios.read_file("draft-{drafts.size}") is some(text) { drafts.push(text) }
  drafts
}

fn racks_in(text: Str) -> Text {
  text.lines().filter(line => line.starts_with("rack ")).map(line => "{line}\n").join("")
}

test "racks are edited until they pass, and leave the draft once they do" with scenarios {
  closer_d = unsafe_d.replace("100,200", "100,250")
  with_editor(c_and_d_fail, [mended_c + closer_d, mended_d], () => {
    outcome = run_command("show")
    drafts = drafts_shown()
    expect drafts.map(text => racks_in(text)) == [unsafe_c + unsafe_d, closer_d]
    expect drafts[1].contains("# 10.00 ft short of clearing spectator line lawn\n")
    expect outcome.exit_code == 0 and outcome.stderr == ""
    expect racks_in(outcome.stdout) == mended_c + safe_a + mended_d
    expect outcome.stdout.count("corrected") == 2 and outcome.stdout.count("as planned") == 1
  })
}

test "a line for a rack that passed is ignored, with a warning" with scenarios {
  with_editor(c_and_d_fail, [mended_c + mended_d + safe_a.replace("0,300", "0,400")], () => {
    outcome = run_command("show")
    expect outcome.exit_code == 0 and racks_in(outcome.stdout) == mended_c + safe_a + mended_d
    expect outcome.stderr
      == "mortars: ignored 'rack A at 0,400 caliber 3 bearing 0 angle 10':"
        + " rack A isn't one of the failing racks\n"
  })
}

test "a slip or a deleted line brings the rack back" with scenarios {
  with_editor(c_and_d_fail, ["rack C at 0,500\n", mended_c + mended_d], () => {
    outcome = run_command("show")
    drafts = drafts_shown()
    expect drafts.size == 2 and racks_in(drafts[1]) == unsafe_c + unsafe_d
    expect drafts[1].contains("# Ignored: 'rack C at 0,500': expected 'rack NAME at")
    expect outcome.exit_code == 0
  })
}

test "giving up prints no layout, but shows the corrections so far" with scenarios {
  stderr = """
    # Corrected and passing, but not saved in the plan:

    {mended_c}
    # Failing:

    # 60.00 ft short of clearing spectator line lawn
    {unsafe_d}
    mortars: no final layout: no rack was changed in the editor

    """
  with_editor(c_and_d_fail, [mended_c, each("", unsafe_d)], () => {
    expect run_command("show") == CommandResult { exit_code: 1, stderr }
  })
}

test "an editor that keeps saving the same text is given up on" with scenarios {
  with_editor(c_and_d_fail, List.filled(5, mended_c + unsafe_d), () => {
    outcome = run_command("show")
    expect outcome.exit_code == 1 and outcome.stdout == "" and drafts_shown().size == 2
  })
}

test "an editor that fails ends the run" with scenarios {
  with_editor(c_and_d_fail, [], () => {
    outcome = run_command("show")
    expect outcome.exit_code == 1 and outcome.stdout == ""
    expect outcome.stderr.ends_with("the editor didn't start, or exited with an error\n")
  })
}

test "what an editor saved before it failed is kept, but not used" with scenarios {
  reply = "{mended_c}{mended_d}# abort\n"
  with_editor(c_and_d_fail, [reply], () => {
    outcome = run_command("show")
    expect outcome.exit_code == 1 and outcome.stdout == ""
    (_, some(path)) = outcome.stderr.cut_text("what it saved is in ") else panic("no path is given")
    expect scenarios.read_file(path.trim()) == reply
  })
}

const mended_layout = site_lines + mended_c + mended_d + """

  # Every rack passes, with a clearance of at least 50 ft.
  # No crowd area is given, so a rack behind a spectator line isn't noticed.
  # rack  fallout center  radius  clearance  nearest              status
  # C        0.00,710.00  280.00     430.00  spectator line lawn  corrected
  # D      100.00,260.00  210.00      50.00  spectator line lawn  corrected

  """

type Rounds = Int where 0 <= it <= 2

test "the output is the layout or nothing, whatever the editor prints" (
  chatter: Text,
  has_terminal: Bool,
  rounds: Rounds,
) with scenarios {
  replies: List<Text> = [mended_c, mended_d]
  with_editor(site_lines + unsafe_c + unsafe_d, replies[..rounds], () => {
    scenarios.write_file("chatter", chatter)
    process = start_command("show", has_piped_output: true, has_terminal: has_terminal)
    is_mended = rounds == replies.size
    expect process.wait_for_exit(1m) == if is_mended { 0 } else { 1 }
    expect process.stdout() == if is_mended { mended_layout } else { "" }
  })
}

// Ways that a run can end without a layout, once some racks have been corrected. A signal comes
// while the editor is open.
table Ending  | last_reply: Str | signal: unix.SignalKind? | exit_code: Int {
  given_up    | ""              | none                     | 1
  aborted     | "# abort"       | none                     | 1
  reader_gone | mended_e        | none                     | 141
  terminated  | "# stay open"   | :term                    | 143
  hung_up     | "# stay open"   | :hup                     | 129
}

const unsafe_e = "rack E at 0,0 caliber 2 bearing 0 angle 0\n"
const mended_e = "rack E at 0,190 caliber 2 bearing 0 angle 0\n"

test "however a run ends, the racks that were corrected or tilted are shown" with scenarios {
  ending = each(Ending.all)
  (unsafe_f, mended_f) = (unsafe_e.replace("E", "F"), mended_e.replace("E", "F"))
  (command, text, replies, mended) = each<(Str, Text, List<Text>, Text)>(
    ("show", c_and_d_fail, [mended_c, mended_d], mended_c + mended_d),
    (
      "--tilt show",
      site_lines + lawn_crowd + unsafe_f + safe_a + unsafe_d,
      [mended_f],
      mended_f + tilted_d,
    ),
  )
  with_editor(text + unsafe_e, replies + [ending.last_reply], () => {
    process = start_command(command, has_piped_output: true, has_terminal: each(false, true))
    if ending is :reader_gone { process.close_output() }
    if ending.signal is some(signal) {
      _ = tasks.sleep(1m)
      process.signal(signal)
    }

    expect process.wait_for_exit(1m) == ending.exit_code and process.stdout() == ""
    stderr = process.stderr()
    expect stderr.starts_with("# Corrected and passing, but not saved in the plan:\n\n{mended}")
    expect racks_in(stderr) == mended + if ending is :reader_gone { mended_e } else { unsafe_e }
  })
}

// Ways to set up a rack, on either side of the limits for distance and angle.
table Placing | setup: Str                              | passes: Bool {
  just_clear  | "0,260 caliber 3 bearing 0 angle 0"     | true
  steepest    | "0,900 caliber 8 bearing 0 angle 10"    | true
  too_close   | "0,259.99 caliber 3 bearing 0 angle 0"  | false
  too_steep   | "0,900 caliber 8 bearing 0 angle 10.01" | false
  raised      | "0,259.99 caliber 3 bearing 0 angle 1"  | true
  sideways    | "0,259.99 caliber 3 bearing 90 angle 0" | false
}

table after_tilting(placing: Placing) -> Placing {
  :too_close => :raised
  :too_steep => :steepest
  else       => placing
}

// The line that a reply has for each of the racks R0 to R3, if any. The plan only has the first
// three.
type Reply = [Placing?; 4]
type Replies = List<Reply> where it.size <= 4

fn placed(rack: Int, placing: Placing) -> Text { "rack R{rack} at {placing.setup}\n" }

fn all_placed(racks: [Placing]) -> Text {
  List.filled_by(racks.size, i => placed(i, racks[i])).join("")
}

// Its comment keeps it from being the same text as the round before.
fn reply_text(round: Int, reply: Reply) -> Text {
  var text = "# Round {round}\r"
  for i, line in reply {
    if line is some(placing) { text += placed(i, placing) }
  }

  text
}

test "a whole session agrees with a plain model" (
  planned: [Placing; 3],
  tilts: Bool,
  replies: Replies,
) with scenarios {
  var racks = planned.map(rack => if tilts { after_tilting(rack) } else { rack })
  var shown = List<Text>()
  while racks.any(rack => not rack.passes) {
    reply = replies.get(shown.size)
    shown.push(
      List.filled_by(3, i => if racks[i].passes { "" } else { placed(i, racks[i]) }).join("")
    )

    var is_reopened = false
    for i, line in reply else break {
      placing = line else continue
      is_ignored = i == 3 or racks[i].passes
      if is_ignored or racks[i] != placing { is_reopened = true }
      if not is_ignored { racks[i] = placing }
    }

    if not is_reopened { break }
  }

  texts = List.filled_by(replies.size, round => reply_text(round, replies[round]))
  command = if tilts { "--tilt show" } else { "show" }
  lines = all_placed(planned) + if tilts { lawn_crowd } else { "" }
  with_editor(site_lines + lines, texts, () => {
    outcome = run_command(command)
    expect drafts_shown().map(text => racks_in(text)) == shown
    if racks.all(rack => rack.passes) {
      expect outcome.exit_code == 0 and outcome.stdout.starts_with(site_lines)
      expect racks_in(outcome.stdout) == all_placed(racks)
    } else {
      expect outcome.exit_code == 1 and outcome.stdout == ""
    }
  })
}

const lawn_line = "spectators lawn -600,0 600,0\n"
const lawn_crowd = "crowd lawn -600,0 600,0 600,-800 -600,-800\n"
const behind_line = "rack A1 at 0,-50 caliber 3 bearing 180 angle 20\n"

test "a rack that fires into a crowd area fails" with scenarios {
  with_plan("separation 50\n" + lawn_line + lawn_crowd + behind_line, () => {
    outcome = run_command("show")
    expect outcome.exit_code == 1 and outcome.stdout == ""
    expect outcome.stderr.starts_with(
      "# Failing:\n\n# 520.00 ft short of clearing crowd area lawn\n{behind_line}"
    )
  })
}

test "a crowd area needs no spectator line, and is named in the report" with scenarios {
  layout = "separation 50\n" + lawn_crowd + """
    rack A1 at 0,260 caliber 3 bearing 0 angle 0
    rack B1 at -900,-400 caliber 4 bearing 270 angle 10

    """
  report = """
    # Every rack passes, with a clearance of at least 50 ft.
    # rack    fallout center  radius  clearance  nearest          status
    # A1         0.00,260.00  210.00      50.00  crowd area lawn  as planned
    # B1    -1040.00,-400.00  280.00     160.00  crowd area lawn  as planned
    """
  with_plan(layout, () => {
    expect run_command("show") == CommandResult { stdout: "{layout}\n{report}\n" }
  })
}

test "with no crowd area a rack behind the line passes, and the report warns of that"
    with scenarios {
  layout = "separation 50\n" + lawn_line + behind_line
  report = """
    # Every rack passes, with a clearance of at least 50 ft.
    # No crowd area is given, so a rack behind a spectator line isn't noticed.
    # rack  fallout center  radius  clearance  nearest              status
    # A1      0.00,-260.00  210.00      50.00  spectator line lawn  as planned
    """
  with_plan(layout, () => {
    expect run_command("show") == CommandResult { stdout: "{layout}\n{report}\n" }
  })
}

test "an outline that crosses, touches or doubles back on itself is refused" with scenarios {
  (site, rack, line_number) = each(
    (
      "spectators lawn -600,-900 600,-900\nbuilding hall 0,0 2000,0 0,2000 2000,2000\n",
      "100,1000",
      3,
    ),
    ("crowd lawn 0,0 400,0 400,-400 200,0 0,-400\n", "200,900", 2),
    (lawn_line + "building shed 0,900 100,900 200,900\n", "0,400", 3),
  )
  with_plan("separation 50\n{site}rack A1 at {rack} caliber 3 bearing 0 angle 0\n", () => {
    outcome = run_command("show")
    expect outcome.exit_code == 2 and outcome.stdout == ""
    expect outcome.stderr.starts_with("mortars: line {line_number}: ")
    expect outcome.stderr.contains("outline")
  })
}

test "a plan may have concave and closed outlines, and a line that crosses itself" with scenarios {
  layout = """
    separation 0.01
    building hall 0,0 500,0 1000,0 1000,200 1000,200 200,200 200,1000 0,1000 0,0
    crowd pier 1500,0 1500,1000 1700,1000 1700,0
    spectators rope 0,1500 1000,1600 1000,1500 0,1600
    rack A1 at 410.01,600 caliber 3 bearing 0 angle 0
    rack A2 at 1200,600 caliber 2 bearing 90 angle 10
    rack A3 at 700,1100 caliber 2.5 bearing 0 angle 20
    """
  report = """
    # Every rack passes, with a clearance of at least 0.01 ft.
    # rack  fallout center  radius  clearance  nearest              status
    # A1     410.01,600.00  210.00       0.01  building hall        as planned
    # A2    1270.00,600.00  140.00      90.00  crowd area pier      as planned
    # A3    700.00,1275.00  175.00      78.73  spectator line rope  as planned
    """
  with_plan(layout, () => {
    expect run_command("show") == CommandResult { stdout: "{layout}\n\n{report}\n" }
  })
}

test "a bad outline is refused before any editor opens" with scenarios {
  with_editor(site_lines + unsafe_c + "crowd lawn 0,0 9,0 0,9 9,9\n", [mended_c], () => {
    outcome = run_command("show")
    stderr = "mortars: line 5: the outline of crowd area lawn needs 3 or more different corners, in"
      + " order, and can't cross, touch or double back on itself\n"
    expect outcome == CommandResult { exit_code: 2, stderr } and drafts_shown().is_empty()
  })
}

test "a separation of 0 is refused, however it's written" with scenarios {
  zero = each("0", "0.0", "0.00", "00", "-0", "+0", "0.000", ".0", "0e0")
  on_line = "rack A1 at 0,0 caliber 3 bearing 0 angle 20\n"
  with_plan("separation {zero}\n" + lawn_line + on_line, () => {
    outcome = run_command("show")
    expect outcome.exit_code == 2 and outcome.stdout == ""
    expect outcome.stderr.starts_with("mortars: line 1: ")
  })
}

test "a shortfall names the wind that it's worst in, unless that's calm" with scenarios {
  (site, rack, shortfall) = each(
    (
      "wind from 0 speed 10\nwind from 0 speed 15\n" + lawn_crowd,
      upright("A1", "0,300"),
      "50.00 ft short of clearing crowd area lawn in wind from 0 speed 15",
    ),
    (
      "wind from 180 speed 20\n" + lawn_crowd,
      upright("A1", "0,250"),
      "10.00 ft short of clearing crowd area lawn",
    ),
    (
      "wind from 270 speed 60\n{lawn_crowd}building shed 110,1180 130,1180 130,1200 110,1200\n",
      upright("A1", "0,1000", caliber: "2"),
      "10.00 ft short of clearing building shed in wind from 270 speed 60",
    ),
    (
      "wind from any speed 55\nwind from 0 speed 60\n" + lawn_crowd,
      upright("A1", "0,300"),
      "260.00 ft short of clearing crowd area lawn in wind from any speed 55",
    ),
  )
  with_plan("separation 50\n" + site + rack, () => {
    outcome = run_command("show")
    expect outcome.exit_code == 1 and outcome.stdout == ""
    expect outcome.stderr.starts_with("# Failing:\n\n# {shortfall}\n{rack}")
  })
}

test "a bad wind is refused with its line" with scenarios {
  stderr = "mortars: line 3: '60.01' isn't a speed from 0 to 60, with at most 2 decimal places\n"
  text = "separation 50\n{lawn_line}wind from 90 speed 60.01\n" + upright("A1", "0,2000")
  with_plan(text, () => {
    expect run_command("show") == CommandResult { exit_code: 2, stderr }
  })
}

test "a corrected rack is checked in the plan's winds, whatever the draft says" with scenarios {
  gust = "wind from 0 speed 5\n"
  farther_d = mended_d.replace("260", "290")
  with_editor(site_lines + unsafe_d + gust, ["wind from 0 speed 0\n{mended_d}", farther_d], () => {
    outcome = run_command("show")
    drafts = drafts_shown()
    expect drafts.map(text => racks_in(text)) == [unsafe_d, mended_d]
    expect drafts[1].contains(
      "# 30.00 ft short of clearing spectator line lawn in wind from 0 speed 5\n"
    )
    expect outcome.exit_code == 0 and racks_in(outcome.stdout) == farther_d
    expect outcome.stdout.starts_with("separation 50\n{gust}spectators")
  })
}

test "the report gives each rack's worst wind and its wind limit" with scenarios {
  hall = "building hall 900,500 1100,500 1100,900 900,900\n"
  racks = """
    rack A1 at 0,245 caliber 3 bearing 0 angle 10
    rack B1 at 400,700 caliber 4 bearing 90 angle 2
    rack C1 at 1500,700 caliber 2.5 bearing 0 angle 0
    rack D1 at 0,3000 caliber 2 bearing 0 angle 0

    """
  report = """
    # Every rack passes, with a clearance of at least 50 ft.
    # rack  fallout center  radius  clearance  nearest          worst wind           wind limit  status
    # A1       0.00,350.00  210.00      50.00  crowd area lawn  from 0 speed 15          15 mph  as planned
    # B1     428.00,700.00  280.00      92.00  building hall    from 270 speed 12.5      17 mph  as planned
    # C1    1500.00,700.00  175.00     225.00  building hall    calm                     35 mph  as planned
    # D1      0.00,3000.00  140.00    2089.70  building hall    from 0 speed 15          60 mph  as planned
    """
  text = "separation 50\n{lawn_crowd}wind from 0 speed 15\n{hall}{racks}"
    + "wind from 270 speed 12.50  # after dark\n"
  layout =
    "separation 50\nwind from 0 speed 15\nwind from 270 speed 12.5\n{lawn_crowd}{hall}{racks}"
  with_plan(text, () => {
    expect run_command("show") == CommandResult { stdout: "{layout}\n{report}\n" }
  })
}

test "a wind that blows away, or not at all, changes no figure but adds the columns"
    with scenarios {
  wind = each("wind from 200 speed 17", "wind from any speed 0", "wind from 10 speed 0")
  layout = "separation 50\n{wind}\nspectators rope -600,0 600,0\n" + upright("A1", "0,260")
  report = """
    # Every rack passes, with a clearance of at least 50 ft.
    # No crowd area is given, so a rack behind a spectator line isn't noticed.
    # rack  fallout center  radius  clearance  nearest              worst wind  wind limit  status
    # A1       0.00,260.00  210.00      50.00  spectator line rope  calm             0 mph  as planned
    """
  with_plan(layout, () => {
    expect run_command("show") == CommandResult { stdout: "{layout}\n{report}\n" }
  })
}

test "of two winds that are as bad, the report names the earlier" with scenarios {
  layout = "separation 50\nwind from any speed 10\nwind from 360 speed 10\n{lawn_crowd}"
    + upright("A1", "0,320")
    + "rack A2 at 900,400 caliber 5 bearing 0 angle 0\n"
  report = """
    # Every rack passes, with a clearance of at least 50 ft.
    # rack  fallout center  radius  clearance  nearest          worst wind         wind limit  status
    # A1       0.00,320.00  210.00      50.00  crowd area lawn  from any speed 10      10 mph  as planned
    # A2     900.00,400.00  350.00      50.00  crowd area lawn  from any speed 10      10 mph  as planned
    """
  with_plan(layout, () => {
    expect run_command("show") == CommandResult { stdout: "{layout}\n{report}\n" }
  })
}

const wide_lawn = "crowd lawn -3000,0 3000,0 3000,-400 -3000,-400\n"

// Checks all that's printed for a plan that passes with --tilt, on either side of the plan's name.
fn expect_tilting(site: Str, planned: Str, tilted: Str, rows: Str) {
  top = "separation 50\n{site}"
  verdict = "# Every rack passes, with a clearance of at least 50 ft."
  with_plan(top + planned, () => {
    expect run_command(each("--tilt show", "show --tilt"))
      == CommandResult { stdout: "{top}{tilted}\n\n{verdict}\n{rows}\n" }
  })
}

test "--tilt raises a failing rack, and leaves one that passes" with scenarios {
  planned = """
    rack A1 at 0,200 caliber 3 bearing 0 angle 2
    rack A2 at 100,300 caliber 3 bearing 0 angle 2.5
    """
  tilted = """
    rack A1 at 0,200 caliber 3 bearing 0 angle 6
    rack A2 at 100,300 caliber 3 bearing 0 angle 2.5
    """
  rows = """
    # rack  fallout center  radius  clearance  nearest          status
    # A1       0.00,263.00  210.00      53.00  crowd area lawn  tilted from 2
    # A2     100.00,326.25  210.00     116.25  crowd area lawn  as planned
    """
  expect_tilting(wide_lawn, planned, tilted, rows)
}

test "--tilt goes up or down, as far as it has to" with scenarios {
  planned = """
    rack A1 at 0,300 caliber 3 bearing 180 angle 7.5
    rack A2 at 100,302 caliber 3 bearing 180 angle 10
    rack B1 at 200,470 caliber 6 bearing 180 angle 12
    rack B2 at 300,400 caliber 6 bearing 0 angle 3.25
    """
  tilted = """
    rack A1 at 0,300 caliber 3 bearing 180 angle 3
    rack A2 at 100,302 caliber 3 bearing 180 angle 4
    rack B1 at 200,470 caliber 6 bearing 180 angle 0
    rack B2 at 300,400 caliber 6 bearing 0 angle 4
    """
  rows = """
    # rack  fallout center  radius  clearance  nearest          status
    # A1       0.00,268.50  210.00      58.50  crowd area lawn  tilted from 7.5
    # A2     100.00,260.00  210.00      50.00  crowd area lawn  tilted from 10
    # B1     200.00,470.00  420.00      50.00  crowd area lawn  tilted from 12
    # B2     300.00,484.00  420.00      64.00  crowd area lawn  tilted from 3.25
    """
  expect_tilting(wide_lawn, planned, tilted, rows)
}

test "--tilt clears the plan's winds" with scenarios {
  planned = """
    rack A1 at 0,300 caliber 3 bearing 0 angle 0
    rack A2 at 100,400 caliber 3 bearing 0 angle 0
    """
  tilted = """
    rack A1 at 0,300 caliber 3 bearing 0 angle 5
    rack A2 at 100,400 caliber 3 bearing 0 angle 0
    """
  rows = """
    # rack  fallout center  radius  clearance  nearest          worst wind       wind limit  status
    # A1       0.00,352.50  210.00      52.50  crowd area lawn  from 0 speed 15      15 mph  tilted from 0
    # A2     100.00,400.00  210.00     100.00  crowd area lawn  from 0 speed 15      23 mph  as planned
    """
  expect_tilting("wind from 0 speed 15\n" + wide_lawn, planned, tilted, rows)
}

test "--tilt takes the smaller of two angles that are as near" with scenarios {
  planned = """
    rack A1 at 0,1000 caliber 3 bearing 90 angle 10
    rack A2 at 0,1000 caliber 3 bearing 90 angle 10.25
    """
  tilted = """
    rack A1 at 0,1000 caliber 3 bearing 90 angle 9
    rack A2 at 0,1000 caliber 3 bearing 90 angle 11
    """
  rows = """
    # rack  fallout center  radius  clearance  nearest       status
    # A1     94.50,1000.00  210.00      50.11  building hut  tilted from 10
    # A2    115.50,1000.00  210.00      50.11  building hut  tilted from 10.25
    """
  expect_tilting(wide_lawn + "building hut 105,740.1 125,700 85,700\n", planned, tilted, rows)
}

test "--tilt goes on past an angle that nears something else" with scenarios {
  planned = "rack A1 at 0,200 caliber 3 bearing 0 angle 2"
  tilted = "rack A1 at 0,200 caliber 3 bearing 0 angle 9"
  rows = """
    # rack  fallout center  radius  clearance  nearest       status
    # A1       0.00,294.50  210.00      50.15  building hut  tilted from 2
    """
  expect_tilting(wide_lawn + "building hut 259,270 300,260 300,280\n", planned, tilted, rows)
}

test "--tilt changes nothing in a plan that passes" with scenarios {
  planned = """
    rack A1 at 0,400 caliber 3 bearing 180 angle 7.5
    rack A2 at 100,260 caliber 3 bearing 90 angle 0
    """
  rows = """
    # rack  fallout center  radius  clearance  nearest          status
    # A1       0.00,321.25  210.00     111.25  crowd area lawn  as planned
    # A2     100.00,260.00  210.00      50.00  crowd area lawn  as planned
    """
  expect_tilting(wide_lawn, planned, planned, rows)
}

const low_a1 = "rack A1 at 0,200 caliber 3 bearing 0 angle 2\n"

test "a run that ends without a layout lists the tilted racks as corrected" with scenarios {
  sideways = "rack A2 at 100,200 caliber 3 bearing 90 angle 5\n"
  stderr = """
    # Corrected and passing, but not saved in the plan:

    rack A1 at 0,200 caliber 3 bearing 0 angle 6

    # Failing:

    # 60.00 ft short of clearing crowd area lawn
    {sideways}
    mortars: no final layout: neither VISUAL nor EDITOR names an editor to correct racks in

    """
  with_plan("separation 50\n" + wide_lawn + low_a1 + sideways, () => {
    expect run_command("--tilt show") == CommandResult { exit_code: 1, stderr }
  })
}

test "without --tilt, no rack is tilted" with scenarios {
  passing = "rack A2 at 100,300 caliber 3 bearing 0 angle 2.5\n"
  with_plan("separation 50\n" + wide_lawn + low_a1 + passing, () => {
    outcome = run_command("show")
    expect outcome.exit_code == 1 and outcome.stdout == ""
    expect outcome.stderr.starts_with(
      "# Failing:\n\n# 39.00 ft short of clearing crowd area lawn\n{low_a1}"
    )
  })
}

const tilted_d = "rack D at 100,200 caliber 3 bearing 0 angle 6\n"

test "the editor isn't opened if tilting leaves no rack failing" with scenarios {
  lines = lawn_crowd + unsafe_c + unsafe_d
  with_editor(site_lines + lines, [mended_d], () => {
    outcome = run_command("--tilt show")
    expect outcome.exit_code == 0 and outcome.stderr == "" and drafts_shown().is_empty()
    expect racks_in(outcome.stdout) == unsafe_c.replace("angle 16", "angle 12") + tilted_d
  })
}

test "what's typed in the editor isn't tilted, and a tilted rack can't be edited" with scenarios {
  // One degree would mend this.
  closer_e = mended_e.replace("0,190", "0,185")
  replies: List<Text> = [closer_e + mended_d, mended_e]
  lines = lawn_crowd + safe_a + unsafe_d + unsafe_e
  with_editor(site_lines + lines, replies, () => {
    outcome = run_command("--tilt show")
    expect drafts_shown().map(text => racks_in(text)) == [unsafe_e, closer_e]
    expect outcome.exit_code == 0 and racks_in(outcome.stdout) == safe_a + tilted_d + mended_e
    expect outcome.stderr
      == "mortars: ignored '{mended_d.trim()}': rack D isn't one of the failing racks\n"
    expect outcome.stdout.lines().last_items(3).map(row => row.cut_text("lawn  ").1)
      == ["as planned", "tilted from 0", "corrected"]
  })
}

test "the help describes --tilt" with scenarios {
  with_plan("", () => {
    outcome = run_command("--help")
    expect outcome.stdout.contains("--tilt") and outcome.stdout.contains("nearest whole angle")
  })
}

fn needs_crowd(name: Str) -> CommandResult {
  stderr = "mortars: --tilt needs a crowd area named {name}, to show where the people at spectator"
    + " line {name} stand\n"
  CommandResult { exit_code: 2, stderr }
}

const vip_crowd = "crowd vip 2000,0 2100,0 2100,100\n"
const upright_behind_line = "rack A at 0,-50 caliber 3 bearing 180 angle 0\n"

test "--tilt is refused if a spectator line has no crowd area of its name" with scenarios {
  text = "separation 50\n" + lawn_line + each("", vip_crowd) + upright_behind_line
  with_plan(text, () => { expect run_command("--tilt show") == needs_crowd("lawn") })
}

test "--tilt doesn't aim a rack into the crowd area behind a line" with scenarios {
  text = "separation 50\n" + lawn_line + lawn_crowd + upright_behind_line
  with_plan(text, () => {
    outcome = run_command("--tilt show")
    expect outcome.exit_code == 1 and outcome.stdout == ""
    expect outcome.stderr.contains(
      "310.00 ft short of clearing crowd area lawn\n{upright_behind_line}"
    )
  })
}

test "lines may share a crowd area, and a crowd area needs no line" with scenarios {
  site = lawn_crowd + "spectators lawn -600,20 0,20\nspectators lawn 0,20 600,20\n" + vip_crowd
  planned = """
    rack A at 100,200 caliber 3 bearing 0 angle 2
    rack B at -100,400 caliber 3 bearing 0 angle 0
    """
  rows = """
    # rack  fallout center  radius  clearance  nearest              status
    # A      100.00,284.00  210.00      54.00  spectator line lawn  tilted from 2
    # B     -100.00,400.00  210.00     170.00  spectator line lawn  as planned
    """
  expect_tilting(site, planned, planned.replace("angle 2", "angle 8"), rows)
}

test "only --tilt is refused, even if every rack passes, and it names the first such line"
    with scenarios {
  layout = "separation 50\n" + lawn_line + lawn_crowd + """
    spectators pier 1000,0 1000,600
    building pier 1100,0 1200,0 1200,100
    crowd Pier 1000,200 1100,200 1100,600 1000,600
    spectators dock -1000,0 -1000,600
    rack A at 0,400 caliber 3 bearing 0 angle 5
    """
  report = """
    # Every rack passes, with a clearance of at least 50 ft.
    # rack  fallout center  radius  clearance  nearest              status
    # A        0.00,452.50  210.00     242.50  spectator line lawn  as planned
    """
  (command, expected) = each(
    ("show --tilt", needs_crowd("pier")),
    ("show", CommandResult { stdout: "{layout}\n\n{report}\n" }),
  )
  with_plan(layout, () => { expect run_command(command) == expected })
}

test "a refused --tilt opens no editor, and a plan's other mistakes come first" with scenarios {
  (racks, expected) = each(
    (unsafe_e, needs_crowd("lawn")),
    (
      unsafe_e + unsafe_e,
      CommandResult { exit_code: 2, stderr: "mortars: line 5: there's already a rack E\n" },
    ),
  )
  with_editor(site_lines + racks, [mended_e], () => {
    outcome = run_command("--tilt show")
    expect outcome == expected and drafts_shown().is_empty()
  })
}

test "a plan with no racks is refused" with scenarios {
  (command, site) = each(
    ("show", lawn_crowd + "# rack A at 0,400 caliber 3 bearing 0 angle 0\n"),
    ("--tilt show", lawn_line),
  )
  with_plan("separation 50\n" + site, () => {
    stderr = "mortars: the plan has no 'rack' line\n"
    expect run_command(command) == CommandResult { exit_code: 2, stderr }
  })
}

test "a second line for a rack, and one under a mistyped name, are quoted back" with scenarios {
  mistyped = mended_d.replace("D", "d")
  quotes = [
    "'{unsafe_c.trim()}': rack C has more than one line",
    "'{mended_c.trim()}': rack C has more than one line",
    "'{mistyped.trim()}': rack d isn't one of the failing racks",
  ]
  with_editor(c_and_d_fail, [unsafe_c + mended_c + mistyped, mended_c + mended_d], () => {
    outcome = run_command("show")
    drafts = drafts_shown()
    expect outcome.stderr == quotes.map(quote => "mortars: ignored {quote}\n").join("")
    expect drafts[1].contains(quotes.map(quote => "# Ignored: {quote}\n").join(""))
    expect racks_in(drafts[1]) == unsafe_c + unsafe_d and outcome.exit_code == 0
  })
}

// What a draft's line may say. C and D are the failing racks, and A has passed.
table Typed  | line: Str                                       | corrects: Str? {
  for_c      | "rack C at 0,0 caliber 3 bearing 0 angle 0"     | "C"
  again_c    | "rack  C at 0,1.50 caliber 3 bearing 9 angle 0" | "C"
  for_d      | "rack D at 0,900 caliber 3 bearing 0 angle 0"   | "D"
  for_passed | "rack A at 0,900 caliber 3 bearing 0 angle 0"   | none
  misnamed   | "rack d at 0,900 caliber 3 bearing 0 angle 0"   | none
  unreadable | "rack D at 0,9oo caliber 3 bearing 0 angle 0"   | none
  for_site   | "separation 1"                                  | none
  prose      | "move it back"                                  | none
}

// What stands between the quotation marks in each line that has this prefix.
fn quoted_after(prefix: Str, text: Str) -> List<Text> {
  text.lines().filter_map(line => Text((try line.strip_prefix("{prefix} '")).cut_text("': ").0))
}

test "each line that's saved is either used or quoted back" (typed: List<(Typed, u8?)>)
    with scenarios {
  var reply = "# A comment isn't quoted.\n\n", unused = List<Text>()
  for (kind, note) in typed {
    line = kind.line + if note is some(number) { " # try {number}" } else { "" }
    reply += "{line}\n"
    if kind.corrects is none or typed.count(other => other.0.corrects == kind.corrects) > 1 {
      unused.push(line)
    }
  }

  with_editor(c_and_d_fail, [reply], () => {
    outcome = run_command("show")
    expect quoted_after("mortars: ignored", outcome.stderr).sorted() == unused.sorted()
    expect quoted_after("# Ignored:", drafts_shown().get(1) else "").sorted() == unused.sorted()
  })
}
