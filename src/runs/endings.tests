// The ways that a run ends, and what it prints in each.
import tasks
import unix
import server/scenarios { CommandResult, run_command, start_command }
import ../main { drafts_shown, racks_in, with_editor, with_plan }
import ./fixtures {
  c_and_d_fail, lawn_crowd, mended_c, mended_d, mended_e, safe_a, site_lines, tilted_d, unsafe_c,
  unsafe_d, unsafe_e,
}

const mended_layout = site_lines + mended_c + mended_d + """

  # Every rack passes, with a clearance of at least 50 ft.
  # No crowd area is given, so a rack behind a spectator line isn't noticed.
  # rack  fallout center  radius  clearance  nearest              status
  # C        0.00,710.00  280.00     430.00  spectator line lawn  corrected
  # D      100.00,260.00  210.00      50.00  spectator line lawn  corrected

  """

type Rounds = Int where 0 <= it <= 2

// Ways that a run can end without a layout, once some racks have been corrected. A signal comes
// while the editor is open.
table Ending  | last_reply: Str | signal: unix.SignalKind? | exit_code: Int {
  given_up    | ""              | none                     | 1
  aborted     | "# abort"       | none                     | 1
  reader_gone | mended_e        | none                     | 141
  terminated  | "# stay open"   | :term                    | 143
  hung_up     | "# stay open"   | :hup                     | 129
}

test "giving up prints no layout, but shows the corrections so far" with scenarios {
  stderr = """
    # Corrected and passing, but not saved in the plan:

    {mended_c}
    # Failing:

    # 60.00 ft short of clearing spectator line lawn
    {unsafe_d}
    mortars: no final layout: no rack was changed in the editor

    """
  with_editor(c_and_d_fail, [mended_c, each("", unsafe_d)], () => {
    expect run_command("show") == CommandResult { exit_code: 1, stderr }
  })
}

test "an editor that keeps saving the same text is given up on" with scenarios {
  with_editor(c_and_d_fail, List.filled(5, mended_c + unsafe_d), () => {
    outcome = run_command("show")
    expect outcome.exit_code == 1 and outcome.stdout == "" and drafts_shown().size == 2
  })
}

test "an editor that fails ends the run" with scenarios {
  with_editor(c_and_d_fail, [], () => {
    outcome = run_command("show")
    expect outcome.exit_code == 1 and outcome.stdout == ""
    expect outcome.stderr.ends_with("the editor didn't start, or exited with an error\n")
  })
}

test "what an editor saved before it failed is kept, but not used" with scenarios {
  reply = "{mended_c}{mended_d}# abort\n"
  with_editor(c_and_d_fail, [reply], () => {
    outcome = run_command("show")
    expect outcome.exit_code == 1 and outcome.stdout == ""
    (_, some(path)) = outcome.stderr.cut_text("what it saved is in ") else panic("no path is given")
    expect scenarios.read_file(path.trim()) == reply
  })
}

test "a reader that goes away ends the tool with 141" with scenarios {
  with_plan(site_lines + safe_a, () => {
    process = start_command("show")
    process.close_output()
    expect process.wait_for_exit(1m) == 141
  })
}

test "the output is the layout or nothing, whatever the editor prints" (
  chatter: Text,
  has_terminal: Bool,
  rounds: Rounds,
) with scenarios {
  replies: List<Text> = [mended_c, mended_d]
  with_editor(site_lines + unsafe_c + unsafe_d, replies[..rounds], () => {
    scenarios.write_file("chatter", chatter)
    process = start_command("show", has_piped_output: true, has_terminal: has_terminal)
    is_mended = rounds == replies.size
    expect process.wait_for_exit(1m) == if is_mended { 0 } else { 1 }
    expect process.stdout() == if is_mended { mended_layout } else { "" }
  })
}

test "however a run ends, the racks that were corrected or tilted are shown" with scenarios {
  ending = each(Ending.all)
  (unsafe_f, mended_f) = (unsafe_e.replace("E", "F"), mended_e.replace("E", "F"))
  (command, text, replies, mended) = each<(Str, Text, List<Text>, Text)>(
    ("show", c_and_d_fail, [mended_c, mended_d], mended_c + mended_d),
    (
      "--tilt show",
      site_lines + lawn_crowd + unsafe_f + safe_a + unsafe_d,
      [mended_f],
      mended_f + tilted_d,
    ),
  )
  with_editor(text + unsafe_e, replies + [ending.last_reply], () => {
    process = start_command(command, has_piped_output: true, has_terminal: each(false, true))
    if ending is :reader_gone { process.close_output() }
    if ending.signal is some(signal) {
      _ = tasks.sleep(1m)
      process.signal(signal)
    }

    expect process.wait_for_exit(1m) == ending.exit_code and process.stdout() == ""
    stderr = process.stderr()
    expect stderr.starts_with("# Corrected and passing, but not saved in the plan:\n\n{mended}")
    expect racks_in(stderr) == mended + if ending is :reader_gone { mended_e } else { unsafe_e }
  })
}
