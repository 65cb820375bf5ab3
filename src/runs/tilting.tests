// The angles that --tilt finds, how it goes with the editor, and when it's refused.
import server/scenarios { CommandResult, run_command }
import ../main { drafts_shown, racks_in, with_editor, with_plan }
import ./fixtures {
  lawn_crowd, lawn_line, mended_d, mended_e, safe_a, site_lines, tilted_d, unsafe_c, unsafe_d,
  unsafe_e, wide_lawn,
}

const low_a1 = "rack A1 at 0,200 caliber 3 bearing 0 angle 2\n"
const vip_crowd = "crowd vip 2000,0 2100,0 2100,100\n"
const upright_behind_line = "rack A at 0,-50 caliber 3 bearing 180 angle 0\n"

// Checks all that's printed for a plan that passes with --tilt, on either side of the plan's name.
fn expect_tilting(site: Str, planned: Str, tilted: Str, rows: Str) {
  top = "separation 50\n{site}"
  verdict = "# Every rack passes, with a clearance of at least 50 ft."
  with_plan(top + planned, () => {
    expect run_command(each("--tilt show", "show --tilt"))
      == CommandResult { stdout: "{top}{tilted}\n\n{verdict}\n{rows}\n" }
  })
}

fn needs_crowd(name: Str) -> CommandResult {
  stderr = "mortars: --tilt needs a crowd area named {name}, to show where the people at spectator"
    + " line {name} stand\n"
  CommandResult { exit_code: 2, stderr }
}

test "the help describes --tilt" with scenarios {
  with_plan("", () => {
    outcome = run_command("--help")
    expect outcome.stdout.contains("--tilt") and outcome.stdout.contains("nearest whole angle")
  })
}

test "--tilt raises a failing rack, and leaves one that passes" with scenarios {
  planned = """
    rack A1 at 0,200 caliber 3 bearing 0 angle 2
    rack A2 at 100,300 caliber 3 bearing 0 angle 2.5
    """
  tilted = """
    rack A1 at 0,200 caliber 3 bearing 0 angle 6
    rack A2 at 100,300 caliber 3 bearing 0 angle 2.5
    """
  rows = """
    # rack  fallout center  radius  clearance  nearest          status
    # A1       0.00,263.00  210.00      53.00  crowd area lawn  tilted from 2
    # A2     100.00,326.25  210.00     116.25  crowd area lawn  as planned
    """
  expect_tilting(wide_lawn, planned, tilted, rows)
}

test "--tilt goes up or down, as far as it has to" with scenarios {
  planned = """
    rack A1 at 0,300 caliber 3 bearing 180 angle 7.5
    rack A2 at 100,302 caliber 3 bearing 180 angle 10
    rack B1 at 200,470 caliber 6 bearing 180 angle 12
    rack B2 at 300,400 caliber 6 bearing 0 angle 3.25
    """
  tilted = """
    rack A1 at 0,300 caliber 3 bearing 180 angle 3
    rack A2 at 100,302 caliber 3 bearing 180 angle 4
    rack B1 at 200,470 caliber 6 bearing 180 angle 0
    rack B2 at 300,400 caliber 6 bearing 0 angle 4
    """
  rows = """
    # rack  fallout center  radius  clearance  nearest          status
    # A1       0.00,268.50  210.00      58.50  crowd area lawn  tilted from 7.5
    # A2     100.00,260.00  210.00      50.00  crowd area lawn  tilted from 10
    # B1     200.00,470.00  420.00      50.00  crowd area lawn  tilted from 12
    # B2     300.00,484.00  420.00      64.00  crowd area lawn  tilted from 3.25
    """
  expect_tilting(wide_lawn, planned, tilted, rows)
}

test "--tilt clears the plan's winds" with scenarios {
  planned = """
    rack A1 at 0,300 caliber 3 bearing 0 angle 0
    rack A2 at 100,400 caliber 3 bearing 0 angle 0
    """
  tilted = """
    rack A1 at 0,300 caliber 3 bearing 0 angle 5
    rack A2 at 100,400 caliber 3 bearing 0 angle 0
    """
  rows = """
    # rack  fallout center  radius  clearance  nearest          worst wind       wind limit  status
    # A1       0.00,352.50  210.00      52.50  crowd area lawn  from 0 speed 15      15 mph  tilted from 0
    # A2     100.00,400.00  210.00     100.00  crowd area lawn  from 0 speed 15      23 mph  as planned
    """
  expect_tilting("wind from 0 speed 15\n" + wide_lawn, planned, tilted, rows)
}

test "--tilt takes the smaller of two angles that are as near" with scenarios {
  planned = """
    rack A1 at 0,1000 caliber 3 bearing 90 angle 10
    rack A2 at 0,1000 caliber 3 bearing 90 angle 10.25
    """
  tilted = """
    rack A1 at 0,1000 caliber 3 bearing 90 angle 9
    rack A2 at 0,1000 caliber 3 bearing 90 angle 11
    """
  rows = """
    # rack  fallout center  radius  clearance  nearest       status
    # A1     94.50,1000.00  210.00      50.11  building hut  tilted from 10
    # A2    115.50,1000.00  210.00      50.11  building hut  tilted from 10.25
    """
  expect_tilting(wide_lawn + "building hut 105,740.1 125,700 85,700\n", planned, tilted, rows)
}

test "--tilt goes on past an angle that nears something else" with scenarios {
  planned = "rack A1 at 0,200 caliber 3 bearing 0 angle 2"
  tilted = "rack A1 at 0,200 caliber 3 bearing 0 angle 9"
  rows = """
    # rack  fallout center  radius  clearance  nearest       status
    # A1       0.00,294.50  210.00      50.15  building hut  tilted from 2
    """
  expect_tilting(wide_lawn + "building hut 259,270 300,260 300,280\n", planned, tilted, rows)
}

test "--tilt lowers a rack that's only too steep, and its output then passes as planned"
    with scenarios {
  planned = """
    rack A at 0,2000 caliber 8 bearing 0 angle 10.01
    rack B at 500,2000 caliber 10 bearing 90 angle 90
    rack C at 900,2000 caliber 2 bearing 270 angle 20
    """
  tilted = """
    rack A at 0,2000 caliber 8 bearing 0 angle 10
    rack B at 500,2000 caliber 10 bearing 90 angle 5
    rack C at 900,2000 caliber 2 bearing 270 angle 20
    """
  rows = """
    # rack  fallout center  radius  clearance  nearest          status
    # A       0.00,2280.00  560.00    1720.00  crowd area lawn  tilted from 10.01
    # B     675.00,2000.00  700.00    1300.00  crowd area lawn  tilted from 90
    # C     760.00,2000.00  140.00    1860.00  crowd area lawn  as planned
    """
  output = "{tilted}\n\n# Every rack passes, with a clearance of at least 50 ft.\n{rows}\n"
  rows_again =
    rows.replace("tilted from 10.01", "as planned").replace("tilted from 90", "as planned")
  (racks, expected) = each<(Str, Str)>((planned, rows), (output, rows_again))
  expect_tilting(wide_lawn, racks, tilted, expected)
}

test "--tilt leaves a rack as planned if only too steep an angle would clear it" with scenarios {
  near = "rack A at 0,140 caliber 6 bearing 0 angle 2\n"
  with_plan("separation 50\n" + wide_lawn + near, () => {
    outcome = run_command("--tilt show")
    expect outcome.exit_code == 1 and outcome.stdout == ""
    expect outcome.stderr.starts_with(
      "# Failing:\n\n# 288.00 ft short of clearing crowd area lawn\n{near}"
    )
  })
}

test "--tilt changes nothing in a plan that passes" with scenarios {
  planned = """
    rack A1 at 0,400 caliber 3 bearing 180 angle 7.5
    rack A2 at 100,260 caliber 3 bearing 90 angle 0
    """
  rows = """
    # rack  fallout center  radius  clearance  nearest          status
    # A1       0.00,321.25  210.00     111.25  crowd area lawn  as planned
    # A2     100.00,260.00  210.00      50.00  crowd area lawn  as planned
    """
  expect_tilting(wide_lawn, planned, planned, rows)
}

test "without --tilt, no rack is tilted" with scenarios {
  passing = "rack A2 at 100,300 caliber 3 bearing 0 angle 2.5\n"
  with_plan("separation 50\n" + wide_lawn + low_a1 + passing, () => {
    outcome = run_command("show")
    expect outcome.exit_code == 1 and outcome.stdout == ""
    expect outcome.stderr.starts_with(
      "# Failing:\n\n# 39.00 ft short of clearing crowd area lawn\n{low_a1}"
    )
  })
}

test "a run that ends without a layout lists the tilted racks as corrected" with scenarios {
  sideways = "rack A2 at 100,200 caliber 3 bearing 90 angle 5\n"
  stderr = """
    # Corrected and passing, but not saved in the plan:

    rack A1 at 0,200 caliber 3 bearing 0 angle 6

    # Failing:

    # 60.00 ft short of clearing crowd area lawn
    {sideways}
    mortars: no final layout: neither VISUAL nor EDITOR names an editor to correct racks in

    """
  with_plan("separation 50\n" + wide_lawn + low_a1 + sideways, () => {
    expect run_command("--tilt show") == CommandResult { exit_code: 1, stderr }
  })
}

test "the editor isn't opened if tilting leaves no rack failing" with scenarios {
  lines = lawn_crowd + unsafe_c + unsafe_d
  with_editor(site_lines + lines, [mended_d], () => {
    outcome = run_command("--tilt show")
    expect outcome.exit_code == 0 and outcome.stderr == "" and drafts_shown().is_empty()
    expect racks_in(outcome.stdout) == unsafe_c.replace("angle 16", "angle 12") + tilted_d
  })
}

test "what's typed in the editor isn't tilted, and a tilted rack can't be edited" with scenarios {
  // One degree would mend this.
  closer_e = mended_e.replace("0,190", "0,185")
  replies: List<Text> = [closer_e + mended_d, mended_e]
  lines = lawn_crowd + safe_a + unsafe_d + unsafe_e
  with_editor(site_lines + lines, replies, () => {
    outcome = run_command("--tilt show")
    expect drafts_shown().map(text => racks_in(text)) == [unsafe_e, closer_e]
    expect outcome.exit_code == 0 and racks_in(outcome.stdout) == safe_a + tilted_d + mended_e
    expect outcome.stderr
      == "mortars: ignored '{mended_d.trim()}': rack D isn't one of the failing racks\n"
    expect outcome.stdout.lines().last_items(3).map(row => row.cut_text("lawn  ").1)
      == ["as planned", "tilted from 0", "corrected"]
  })
}

test "--tilt is refused if a spectator line has no crowd area of its name" with scenarios {
  text = "separation 50\n" + lawn_line + each("", vip_crowd) + upright_behind_line
  with_plan(text, () => { expect run_command("--tilt show") == needs_crowd("lawn") })
}

test "--tilt doesn't aim a rack into the crowd area behind a line" with scenarios {
  text = "separation 50\n" + lawn_line + lawn_crowd + upright_behind_line
  with_plan(text, () => {
    outcome = run_command("--tilt show")
    expect outcome.exit_code == 1 and outcome.stdout == ""
    expect outcome.stderr.contains(
      "310.00 ft short of clearing crowd area lawn\n{upright_behind_line}"
    )
  })
}

test "lines may share a crowd area, and a crowd area needs no line" with scenarios {
  site = lawn_crowd + "spectators lawn -600,20 0,20\nspectators lawn 0,20 600,20\n" + vip_crowd
  planned = """
    rack A at 100,200 caliber 3 bearing 0 angle 2
    rack B at -100,400 caliber 3 bearing 0 angle 0
    """
  rows = """
    # rack  fallout center  radius  clearance  nearest              status
    # A      100.00,284.00  210.00      54.00  spectator line lawn  tilted from 2
    # B     -100.00,400.00  210.00     170.00  spectator line lawn  as planned
    """
  expect_tilting(site, planned, planned.replace("angle 2", "angle 8"), rows)
}

test "only --tilt is refused, even if every rack passes, and it names the first such line"
    with scenarios {
  layout = "separation 50\n" + lawn_line + lawn_crowd + """
    spectators pier 1000,0 1000,600
    building pier 1100,0 1200,0 1200,100
    crowd Pier 1000,200 1100,200 1100,600 1000,600
    spectators dock -1000,0 -1000,600
    rack A at 0,400 caliber 3 bearing 0 angle 5
    """
  report = """
    # Every rack passes, with a clearance of at least 50 ft.
    # rack  fallout center  radius  clearance  nearest              status
    # A        0.00,452.50  210.00     242.50  spectator line lawn  as planned
    """
  (command, expected) = each(
    ("show --tilt", needs_crowd("pier")),
    ("show", CommandResult { stdout: "{layout}\n\n{report}\n" }),
  )
  with_plan(layout, () => { expect run_command(command) == expected })
}

test "a refused --tilt opens no editor, and a plan's other mistakes come first" with scenarios {
  (racks, expected) = each(
    (unsafe_e, needs_crowd("lawn")),
    (
      unsafe_e + unsafe_e,
      CommandResult { exit_code: 2, stderr: "mortars: line 5: there's already a rack E\n" },
    ),
  )
  with_editor(site_lines + racks, [mended_e], () => {
    outcome = run_command("--tilt show")
    expect outcome == expected and drafts_shown().is_empty()
  })
}
