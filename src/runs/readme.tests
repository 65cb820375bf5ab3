// The examples in README.md print what it shows.
import server/scenarios { run_command }
import ../main { drafts_shown, racks_in, with_editor }

const readme: Str = embed "../../README.md"
const harbor: Str = embed "../../harbor.plan"

const turned_a2 = "rack A2 at 200,0 caliber 3 bearing 330 angle 10\n"
const lowered_b1 = "rack B1 at -100,0 caliber 6 bearing 0 angle 12\n"

// Whether README.md has just these lines as one of its examples.
fn is_shown(lines: [Str]) -> Bool {
  indented = lines.map(line => if line.is_empty() { "\n" } else { "    {line}\n" }).join("")
  readme.contains("\n\n{indented}\n")
}

test "the sample plan, its draft and its report are as shown" with scenarios {
  expect is_shown(harbor.lines())
  with_editor(harbor, [turned_a2 + lowered_b1], () => {
    expect is_shown(run_command("show").stdout.lines().last_items(5))
    expect drafts_shown() is [draft] and is_shown(draft.lines().last_items(5))
  })
}

test "its layout passes in a light wind and fails in a strong one, as shown" with scenarios {
  with_editor(harbor, [turned_a2 + lowered_b1], () => {
    layout = run_command("show").stdout
    scenarios.write_file("light", layout + "wind from 270 speed 2\n")
    expect is_shown(run_command("light").stdout.lines().last_items(4))

    scenarios.write_file("strong", layout + "wind from 270 speed 15\n")
    stderr = run_command("strong").stderr
    expect racks_in(stderr) == turned_a2 + lowered_b1 and is_shown(stderr.lines()[2..3])
  })
}

test "--tilt mends B1 as shown, and leaves A2 to the editor" with scenarios {
  with_editor(harbor, [turned_a2], () => {
    expect is_shown(run_command("--tilt show").stdout.lines().last_items(1))
    expect drafts_shown() is [draft] and racks_in(draft) == turned_a2.replace("330", "60")
  })
}
