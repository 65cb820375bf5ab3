// Plans that pass or fail in calm air, and what's printed for them.
import server/scenarios { CommandResult, run_command }
import ../helpers { upright }
import ../main { racks_in, with_plan }
import ./fixtures { lawn_crowd, lawn_line, safe_a, site_lines, unsafe_c, wide_lawn }

const safe_b = "rack B at 600,500 caliber 2 bearing 90 angle 0\n"
const behind_line = "rack A1 at 0,-50 caliber 3 bearing 180 angle 20\n"

test "a layout that passes is printed with its report" with scenarios {
  report = """
    # Every rack passes, with a clearance of at least 50 ft.
    # No crowd area is given, so a rack behind a spectator line isn't noticed.
    # rack  fallout center  radius  clearance  nearest              status
    # A        0.00,405.00  210.00     195.00  spectator line lawn  as planned
    # B      600.00,500.00  140.00     160.00  building barn        as planned
    """
  with_plan(site_lines + safe_a + safe_b, () => {
    expect run_command("show")
      == CommandResult { stdout: "{site_lines}{safe_a}{safe_b}\n{report}\n" }
  })
}

test "a layout is written in one form, however its plan was" with scenarios {
  text = "\u{feff}# Saturday\r\nrack\tA  at 10.50,400.0 caliber 2.50 bearing 360 angle 4.00"
    + " # opener\rrack B at 0,1000 caliber 12 bearing 0 angle 5\r\n\r\n{wide_lawn}separation 50.00"
  stdout = "separation 50\n" + wide_lawn + """
    rack A at 10.5,400 caliber 2.5 bearing 360 angle 4
    rack B at 0,1000 caliber 12 bearing 0 angle 5

    # Every rack passes, with a clearance of at least 50 ft.
    # rack  fallout center  radius  clearance  nearest          status
    # A       10.50,435.00  175.00     260.00  crowd area lawn  as planned
    # B       0.00,1210.00  840.00     370.00  crowd area lawn  as planned

    """
  with_plan(text, () => { expect run_command("show") == CommandResult { stdout } })
}

test "the report shows a circle that grew because its center was rounded" with scenarios {
  layout = """
    separation 50
    spectators lawn -600,-350 0,-400 600,-350
    crowd lawn -600,-350 0,-400 600,-350 600,-900 -600,-900
    building boathouse 420,100 480,100 480,160 420,160
    rack A1 at 0,0 caliber 3 bearing 0 angle 10
    rack A2 at 200,0 caliber 3 bearing 330 angle 10
    rack B1 at -100,0 caliber 6 bearing 0 angle 12
    """
  report = """
    # Every rack passes, with a clearance of at least 50 ft.
    # rack  fallout center  radius  clearance  nearest             status
    # A1       0.00,105.00  210.00     210.00  building boathouse  as planned
    # A2      147.50,90.93  210.01      62.64  building boathouse  as planned
    # B1    -100.00,252.00  420.00     108.07  building boathouse  as planned
    """
  with_plan(layout + "\n", () => {
    expect run_command("show") == CommandResult { stdout: "{layout}\n\n{report}\n" }
  })
}

test "the output is a plan that passes again" with scenarios {
  with_plan(site_lines + each(safe_a, safe_a + safe_b), () => {
    first = run_command("show")
    scenarios.write_file("final", first.stdout)
    expect first.exit_code == 0 and run_command("final") == first
  })
}

test "without an editor, failing racks are written out with their shortfalls" with scenarios {
  stderr = """
    # Failing:

    # angle 16 is over the maximum of 15 for caliber 4
    # 54.00 ft short of clearing spectator line lawn
    {unsafe_c}
    mortars: no final layout: neither VISUAL nor EDITOR names an editor to correct racks in

    """
  with_plan(site_lines + safe_a + unsafe_c, () => {
    expect run_command("show") == CommandResult { exit_code: 1, stderr }
  })
}

test "a rack's faults are its angle, and then its shortfalls in the plan's order" with scenarios {
  text = "separation 50\nbuilding shed 300,200 400,200 400,400 300,400\n{wide_lawn}"
    + upright("A", "-900,900")
    + unsafe_c
  failing = """
    # Failing:

    # angle 16 is over the maximum of 15 for caliber 4
    # 30.00 ft short of clearing building shed
    # 54.00 ft short of clearing crowd area lawn
    {unsafe_c}
    """
  with_plan(text, () => {
    outcome = run_command("show")
    expect outcome.exit_code == 1 and outcome.stdout == "" and outcome.stderr.starts_with(failing)
  })
}

test "a rack after a comment that ends in a lone CR is checked" with scenarios {
  unsafe_b = "rack B at 0,0 caliber 3 bearing 0 angle 0\n"
  with_plan(site_lines + "rack A at 0,900 caliber 3 bearing 0 angle 0 # ok\r{unsafe_b}", () => {
    outcome = run_command("show")
    expect outcome.exit_code == 1 and outcome.stdout == "" and racks_in(outcome.stderr) == unsafe_b
  })
}

test "a rack that fires into a crowd area fails" with scenarios {
  with_plan("separation 50\n" + lawn_line + lawn_crowd + behind_line, () => {
    outcome = run_command("show")
    expect outcome.exit_code == 1 and outcome.stdout == ""
    expect outcome.stderr.starts_with(
      "# Failing:\n\n# 520.00 ft short of clearing crowd area lawn\n{behind_line}"
    )
  })
}

test "a crowd area needs no spectator line, and is named in the report" with scenarios {
  layout = "separation 50\n" + lawn_crowd + """
    rack A1 at 0,260 caliber 3 bearing 0 angle 0
    rack B1 at -900,-400 caliber 4 bearing 270 angle 10

    """
  report = """
    # Every rack passes, with a clearance of at least 50 ft.
    # rack    fallout center  radius  clearance  nearest          status
    # A1         0.00,260.00  210.00      50.00  crowd area lawn  as planned
    # B1    -1040.00,-400.00  280.00     160.00  crowd area lawn  as planned
    """
  with_plan(layout, () => {
    expect run_command("show") == CommandResult { stdout: "{layout}\n{report}\n" }
  })
}

test "with no crowd area a rack behind the line passes, and the report warns of that"
    with scenarios {
  layout = "separation 50\n" + lawn_line + behind_line
  report = """
    # Every rack passes, with a clearance of at least 50 ft.
    # No crowd area is given, so a rack behind a spectator line isn't noticed.
    # rack  fallout center  radius  clearance  nearest              status
    # A1      0.00,-260.00  210.00      50.00  spectator line lawn  as planned
    """
  with_plan(layout, () => {
    expect run_command("show") == CommandResult { stdout: "{layout}\n{report}\n" }
  })
}

test "a plan may have concave and closed outlines, and a line that crosses itself" with scenarios {
  layout = """
    separation 0.01
    building hall 0,0 500,0 1000,0 1000,200 1000,200 200,200 200,1000 0,1000 0,0
    crowd pier 1500,0 1500,1000 1700,1000 1700,0
    spectators rope 0,1500 1000,1600 1000,1500 0,1600
    rack A1 at 410.01,600 caliber 3 bearing 0 angle 0
    rack A2 at 1200,600 caliber 2 bearing 90 angle 10
    rack A3 at 700,1100 caliber 2.5 bearing 0 angle 20
    """
  report = """
    # Every rack passes, with a clearance of at least 0.01 ft.
    # rack  fallout center  radius  clearance  nearest              status
    # A1     410.01,600.00  210.00       0.01  building hall        as planned
    # A2    1270.00,600.00  140.00      90.00  crowd area pier      as planned
    # A3    700.00,1275.00  175.00      78.73  spectator line rope  as planned
    """
  with_plan(layout, () => {
    expect run_command("show") == CommandResult { stdout: "{layout}\n\n{report}\n" }
  })
}
