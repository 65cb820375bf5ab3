// Sets up the simulated machine on which the tests in src/runs/ run the real main.
import io
import system
import tasks
import server/scenarios

// Runs the scene on a machine whose file `show` has this plan, with no editor set.
pub fn with_plan(text: Str, scene: fn()) {
  scenarios.run(main, autostart: false, files: [("show", text)], scene)
}

// The same, with an editor that saves one of the replies in each round. The plan mustn't change.
pub fn with_editor(text: Str, replies: [Text], scene: fn()) {
  scenarios.run(
    main,
    autostart: false,
    settings: ["EDITOR=edit"],
    other_programs: _ => fake_editor() catch e { panic("{e}") },
    () => {
      scenarios.write_file("show", text)
      scenarios.write_file("/tmp/other", "")
      for round, reply in replies { scenarios.write_file("reply-{round}", reply) }

      scene()
      expect scenarios.read_file("show") == text
    },
  )
}

// The drafts that the editor has been given so far.
pub fn drafts_shown() -> List<Text> {
  var drafts = List<Text>()
  while scenarios.read_file("draft-{drafts.size}") is some(text) { drafts.push(text) }
  drafts
}

// The lines of a draft, a layout or a message that give a rack.
pub fn racks_in(text: Str) -> Text {
  text.lines().filter(line => line.starts_with("rack ")).map(line => "{line}\n").join("")
}

// Stands in for the editor. In each round it keeps a copy of the draft, and saves that round's
// reply in its place. It exits with 1 if there's no reply, or after saving one that says to. It
// prints whatever is in the file `chatter`, and stays open if the reply says to.
fn fake_editor() -> u8 {
  file = Env.get("APP_FILE") else panic("the library passes the draft's path in this variable")
  var round = 0
  while io.exists("./draft-{round}") { round += 1 }
  io.save("./draft-{round}", io.read("{file}"))
  if io.exists("./chatter") { print_as_in_shell(io.read_text("./chatter")) }
  if not io.exists("./reply-{round}") { return 1 }

  reply = io.read_text("./reply-{round}")
  io.save("{file}", reply)
  if reply.contains("# stay open") { _ = tasks.sleep(1h) }
  if reply.contains("# abort") { 1 } else { 0 }
}

// The fake is started in place of `sh -c`, so it has to redirect its own output when it's told to.
fn print_as_in_shell(text: Str) {
  if Env.args().any(word => word.contains("exec >&2;")) {
    io.print_error(text)
  } else {
    io.write_stdout(text)
  }
}
