// Plans that are refused before any rack is checked.
import server/scenarios { CommandResult, run_command }
import ../helpers { upright }
import ../main { drafts_shown, with_editor, with_plan }
import ./fixtures { lawn_crowd, lawn_line, mended_c, safe_a, site_lines, unsafe_c, wide_lawn }

test "a plan that's missing or wrong is refused" with scenarios {
  with_plan(site_lines + safe_a + safe_a, () => {
    expect run_command("x")
      == CommandResult { exit_code: 2, stderr: "mortars: \"x\": no such file or folder\n" }
    expect run_command("show")
      == CommandResult { exit_code: 2, stderr: "mortars: line 5: there's already a rack A\n" }
    expect run_command("").exit_code == 2
  })
}

test "a repeated name is refused with its line, but one in another case isn't a repeat"
    with scenarios {
  racks = upright("A", "0,400") + upright("a", "0,500") + upright("A", "0,600")
  with_plan("# Saturday\nseparation 50\n" + wide_lawn + racks, () => {
    expect run_command("show")
      == CommandResult { exit_code: 2, stderr: "mortars: line 6: there's already a rack A\n" }
  })
}

test "a separation of 0 is refused, however it's written" with scenarios {
  zero = each("0", "0.0", "0.00", "00", "-0", "+0", "0.000", ".0", "0e0")
  on_line = "rack A1 at 0,0 caliber 3 bearing 0 angle 20\n"
  with_plan("separation {zero}\n" + lawn_line + on_line, () => {
    outcome = run_command("show")
    expect outcome.exit_code == 2 and outcome.stdout == ""
    expect outcome.stderr.starts_with("mortars: line 1: ")
  })
}

test "a bad wind is refused with its line" with scenarios {
  stderr = "mortars: line 3: '60.01' isn't a speed from 0 to 60, with at most 2 decimal places\n"
  text = "separation 50\n{lawn_line}wind from 90 speed 60.01\n" + upright("A1", "0,2000")
  with_plan(text, () => {
    expect run_command("show") == CommandResult { exit_code: 2, stderr }
  })
}

test "a plan with no racks is refused" with scenarios {
  (command, site) = each(
    ("show", lawn_crowd + "# rack A at 0,400 caliber 3 bearing 0 angle 0\n"),
    ("--tilt show", lawn_line),
  )
  with_plan("separation 50\n" + site, () => {
    stderr = "mortars: the plan has no 'rack' line\n"
    expect run_command(command) == CommandResult { exit_code: 2, stderr }
  })
}

test "an outline that crosses, touches or doubles back on itself is refused" with scenarios {
  (site, rack, line_number) = each(
    (
      "spectators lawn -600,-900 600,-900\nbuilding hall 0,0 2000,0 0,2000 2000,2000\n",
      "100,1000",
      3,
    ),
    ("crowd lawn 0,0 400,0 400,-400 200,0 0,-400\n", "200,900", 2),
    (lawn_line + "building shed 0,900 100,900 200,900\n", "0,400", 3),
  )
  with_plan("separation 50\n{site}rack A1 at {rack} caliber 3 bearing 0 angle 0\n", () => {
    outcome = run_command("show")
    expect outcome.exit_code == 2 and outcome.stdout == ""
    expect outcome.stderr.starts_with("mortars: line {line_number}: ")
    expect outcome.stderr.contains("outline")
  })
}

test "a bad outline is refused before any editor opens" with scenarios {
  with_editor(site_lines + unsafe_c + "crowd lawn 0,0 9,0 0,9 9,9\n", [mended_c], () => {
    outcome = run_command("show")
    stderr = "mortars: line 5: the outline of crowd area lawn needs 3 or more different corners, in"
      + " order, and can't cross, touch or double back on itself\n"
    expect outcome == CommandResult { exit_code: 2, stderr } and drafts_shown().is_empty()
  })
}
