// Rounds of editing, and the lines of a draft that are ignored.
import server/scenarios { run_command }
import ../main { drafts_shown, racks_in, with_editor }
import ./fixtures { c_and_d_fail, mended_c, mended_d, safe_a, unsafe_c, unsafe_d }

// What a draft's line may say. C and D are the failing racks, and A has passed.
table Typed  | line: Str                                       | corrects: Str? {
  for_c      | "rack C at 0,0 caliber 3 bearing 0 angle 0"     | "C"
  again_c    | "rack  C at 0,1.50 caliber 3 bearing 9 angle 0" | "C"
  for_d      | "rack D at 0,900 caliber 3 bearing 0 angle 0"   | "D"
  for_passed | "rack A at 0,900 caliber 3 bearing 0 angle 0"   | none
  misnamed   | "rack d at 0,900 caliber 3 bearing 0 angle 0"   | none
  unreadable | "rack D at 0,9oo caliber 3 bearing 0 angle 0"   | none
  for_site   | "separation 1"                                  | none
  prose      | "move it back"                                  | none
}

// What stands between the quotation marks in each line that has this prefix.
fn quoted_after(prefix: Str, text: Str) -> List<Text> {
  text.lines().filter_map(line => Text((try line.strip_prefix("{prefix} '")).cut_text("': ").0))
}

test "racks are edited until they pass, and leave the draft once they do" with scenarios {
  closer_d = unsafe_d.replace("100,200", "100,250")
  with_editor(c_and_d_fail, [mended_c + closer_d, mended_d], () => {
    outcome = run_command("show")
    drafts = drafts_shown()
    expect drafts.map(text => racks_in(text)) == [unsafe_c + unsafe_d, closer_d]
    expect drafts[1].contains("# 10.00 ft short of clearing spectator line lawn\n")
    expect outcome.exit_code == 0 and outcome.stderr == ""
    expect racks_in(outcome.stdout) == mended_c + safe_a + mended_d
    expect outcome.stdout.count("corrected") == 2 and outcome.stdout.count("as planned") == 1
  })
}

test "a slip or a deleted line brings the rack back" with scenarios {
  with_editor(c_and_d_fail, ["rack C at 0,500\n", mended_c + mended_d], () => {
    outcome = run_command("show")
    drafts = drafts_shown()
    expect drafts.size == 2 and racks_in(drafts[1]) == unsafe_c + unsafe_d
    expect drafts[1].contains("# Ignored: 'rack C at 0,500': expected 'rack NAME at")
    expect outcome.exit_code == 0
  })
}

test "a line for a rack that passed is ignored, with a warning" with scenarios {
  with_editor(c_and_d_fail, [mended_c + mended_d + safe_a.replace("0,300", "0,400")], () => {
    outcome = run_command("show")
    expect outcome.exit_code == 0 and racks_in(outcome.stdout) == mended_c + safe_a + mended_d
    expect outcome.stderr
      == "mortars: ignored 'rack A at 0,400 caliber 3 bearing 0 angle 10':"
        + " rack A isn't one of the failing racks\n"
  })
}

test "a second line for a rack, and one under a mistyped name, are quoted back" with scenarios {
  mistyped = mended_d.replace("D", "d")
  quotes = [
    "'{unsafe_c.trim()}': rack C has more than one line",
    "'{mended_c.trim()}': rack C has more than one line",
    "'{mistyped.trim()}': rack d isn't one of the failing racks",
  ]
  with_editor(c_and_d_fail, [unsafe_c + mended_c + mistyped, mended_c + mended_d], () => {
    outcome = run_command("show")
    drafts = drafts_shown()
    expect outcome.stderr == quotes.map(quote => "mortars: ignored {quote}\n").join("")
    expect drafts[1].contains(quotes.map(quote => "# Ignored: {quote}\n").join(""))
    expect racks_in(drafts[1]) == unsafe_c + unsafe_d and outcome.exit_code == 0
  })
}

test "each line that's saved is either used or quoted back" (typed: List<(Typed, u8?)>)
    with scenarios {
  var reply = "# A comment isn't quoted.\n\n", unused = List<Text>()
  for (kind, note) in typed {
    line = kind.line + if note is some(number) { " # try {number}" } else { "" }
    reply += "{line}\n"
    if kind.corrects is none or typed.count(other => other.0.corrects == kind.corrects) > 1 {
      unused.push(line)
    }
  }

  with_editor(c_and_d_fail, [reply], () => {
    outcome = run_command("show")
    expect quoted_after("mortars: ignored", outcome.stderr).sorted() == unused.sorted()
    expect quoted_after("# Ignored:", drafts_shown().get(1) else "").sorted() == unused.sorted()
  })
}
