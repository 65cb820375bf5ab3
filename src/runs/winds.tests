// Shortfalls, corrections and reports for plans that have winds.
import server/scenarios { CommandResult, run_command }
import ../helpers { upright }
import ../main { drafts_shown, racks_in, with_editor, with_plan }
import ./fixtures { lawn_crowd, mended_d, site_lines, unsafe_d, wide_lawn }

test "a shortfall names the wind that it's worst in, unless that's calm" with scenarios {
  (site, rack, shortfall) = each(
    (
      "wind from 0 speed 10\nwind from 0 speed 15\n" + lawn_crowd,
      upright("A1", "0,300"),
      "50.00 ft short of clearing crowd area lawn in wind from 0 speed 15",
    ),
    (
      "wind from 180 speed 20\n" + lawn_crowd,
      upright("A1", "0,250"),
      "10.00 ft short of clearing crowd area lawn",
    ),
    (
      "wind from 270 speed 60\n{lawn_crowd}building shed 110,1180 130,1180 130,1200 110,1200\n",
      upright("A1", "0,1000", caliber: "2"),
      "10.00 ft short of clearing building shed in wind from 270 speed 60",
    ),
    (
      "wind from any speed 55\nwind from 0 speed 60\n" + lawn_crowd,
      upright("A1", "0,300"),
      "260.00 ft short of clearing crowd area lawn in wind from any speed 55",
    ),
  )
  with_plan("separation 50\n" + site + rack, () => {
    outcome = run_command("show")
    expect outcome.exit_code == 1 and outcome.stdout == ""
    expect outcome.stderr.starts_with("# Failing:\n\n# {shortfall}\n{rack}")
  })
}

test "a corrected rack is checked in the plan's winds, whatever the draft says" with scenarios {
  gust = "wind from 0 speed 5\n"
  farther_d = mended_d.replace("260", "290")
  with_editor(site_lines + unsafe_d + gust, ["wind from 0 speed 0\n{mended_d}", farther_d], () => {
    outcome = run_command("show")
    drafts = drafts_shown()
    expect drafts.map(text => racks_in(text)) == [unsafe_d, mended_d]
    expect drafts[1].contains(
      "# 30.00 ft short of clearing spectator line lawn in wind from 0 speed 5\n"
    )
    expect outcome.exit_code == 0 and racks_in(outcome.stdout) == farther_d
    expect outcome.stdout.starts_with("separation 50\n{gust}spectators")
  })
}

test "the report gives each rack's worst wind and its wind limit" with scenarios {
  hall = "building hall 900,500 1100,500 1100,900 900,900\n"
  racks = """
    rack A1 at 0,245 caliber 3 bearing 0 angle 10
    rack B1 at 400,700 caliber 4 bearing 90 angle 2
    rack C1 at 1500,700 caliber 2.5 bearing 0 angle 0
    rack D1 at 0,3000 caliber 2 bearing 0 angle 0

    """
  report = """
    # Every rack passes, with a clearance of at least 50 ft.
    # rack  fallout center  radius  clearance  nearest          worst wind           wind limit  status
    # A1       0.00,350.00  210.00      50.00  crowd area lawn  from 0 speed 15          15 mph  as planned
    # B1     428.00,700.00  280.00      92.00  building hall    from 270 speed 12.5      17 mph  as planned
    # C1    1500.00,700.00  175.00     225.00  building hall    calm                     35 mph  as planned
    # D1      0.00,3000.00  140.00    2089.70  building hall    from 0 speed 15          60 mph  as planned
    """
  text = "separation 50\n{lawn_crowd}wind from 0 speed 15\n{hall}{racks}"
    + "wind from 270 speed 12.50  # after dark\n"
  layout =
    "separation 50\nwind from 0 speed 15\nwind from 270 speed 12.5\n{lawn_crowd}{hall}{racks}"
  with_plan(text, () => {
    expect run_command("show") == CommandResult { stdout: "{layout}\n{report}\n" }
  })
}

test "a wind can make something the nearest that isn't in calm air" with scenarios {
  layout = "separation 50\nwind from 180 speed 10\nbuilding hall -50,760 50,760 50,900 -50,900\n"
    + wide_lawn
    + upright("A", "0,350")
  report = """
    # Every rack passes, with a clearance of at least 50 ft.
    # rack  fallout center  radius  clearance  nearest        worst wind         wind limit  status
    # A        0.00,350.00  210.00     140.00  building hall  from 180 speed 10      15 mph  as planned
    """
  with_plan(layout, () => {
    expect run_command("show") == CommandResult { stdout: "{layout}\n{report}\n" }
  })
}

test "a wind that blows away, or not at all, changes no figure but adds the columns"
    with scenarios {
  wind = each("wind from 200 speed 17", "wind from any speed 0", "wind from 10 speed 0")
  layout = "separation 50\n{wind}\nspectators rope -600,0 600,0\n" + upright("A1", "0,260")
  report = """
    # Every rack passes, with a clearance of at least 50 ft.
    # No crowd area is given, so a rack behind a spectator line isn't noticed.
    # rack  fallout center  radius  clearance  nearest              worst wind  wind limit  status
    # A1       0.00,260.00  210.00      50.00  spectator line rope  calm             0 mph  as planned
    """
  with_plan(layout, () => {
    expect run_command("show") == CommandResult { stdout: "{layout}\n{report}\n" }
  })
}

test "of two winds that are as bad, the report names the earlier" with scenarios {
  layout = "separation 50\nwind from any speed 10\nwind from 360 speed 10\n{lawn_crowd}"
    + upright("A1", "0,320")
    + "rack A2 at 900,400 caliber 5 bearing 0 angle 0\n"
  report = """
    # Every rack passes, with a clearance of at least 50 ft.
    # rack  fallout center  radius  clearance  nearest          worst wind         wind limit  status
    # A1       0.00,320.00  210.00      50.00  crowd area lawn  from any speed 10      10 mph  as planned
    # A2     900.00,400.00  350.00      50.00  crowd area lawn  from any speed 10      10 mph  as planned
    """
  with_plan(layout, () => {
    expect run_command("show") == CommandResult { stdout: "{layout}\n{report}\n" }
  })
}
