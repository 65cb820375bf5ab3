// These tests run the real main on a simulated machine.
import server/scenarios { CommandResult, run_command, start_command }

const site_lines =
  "separation 50\nspectators lawn -500,0 500,0\nbuilding barn 900,0 990,0 900,900\n"

const safe_a = "rack A at 0,300 caliber 3 bearing 0 angle 10\n"
const safe_b = "rack B at 600,500 caliber 2 bearing 90 angle 0\n"
const unsafe_c = "rack C at 0,500 caliber 4 bearing 180 angle 16\n"

fn with_racks(racks: Str, scene: fn()) {
  scenarios.run(main, autostart: false, files: [("show", site_lines + racks)], scene)
}

test "a layout that passes is printed with its report" with scenarios {
  report = """
    # Every rack passes, with a clearance of at least 50 ft.
    # rack  fallout center  radius  clearance  nearest
    # A        0.00,405.00  210.00     195.00  spectator line lawn
    # B      600.00,500.00  140.00     160.00  building barn
    """
  with_racks(safe_a + safe_b, () => {
    expect run_command("show")
      == CommandResult { stdout: "{site_lines}{safe_a}{safe_b}\n{report}\n" }
  })
}

test "the output is a plan that passes again" with scenarios {
  with_racks(each("", safe_a + safe_b), () => {
    first = run_command("show")
    scenarios.write_file("final", first.stdout)
    expect first.exit_code == 0 and run_command("final") == first
  })
}

test "failing racks are written out with their shortfalls" with scenarios {
  stderr = """
    # Failing:

    # angle 16 is over the maximum of 15 for caliber 4
    # 54.00 ft short of clearing spectator line lawn
    {unsafe_c}
    mortars: no final layout, since some racks fail

    """
  with_racks(safe_a + unsafe_c, () => {
    expect run_command("show") == CommandResult { exit_code: 1, stderr }
  })
}

test "a plan that's missing or wrong is refused" with scenarios {
  with_racks(safe_a + safe_a, () => {
    expect run_command("x")
      == CommandResult { exit_code: 2, stderr: "mortars: \"x\": no such file or folder\n" }
    expect run_command("show")
      == CommandResult { exit_code: 2, stderr: "mortars: line 5: there's already a rack A\n" }
    expect run_command("").exit_code == 2
  })
}

test "a reader that goes away ends the tool with 141" with scenarios {
  with_racks(safe_a, () => {
    process = start_command("show")
    process.close_output()
    expect process.wait_for_exit(1m) == 141
  })
}
