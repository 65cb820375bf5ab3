// Sends the failing racks to the designer's editor until they all pass.
import cores
import io
import system
import terminal
import user
import ./draft
import ./fallout { Setup }
import ./review { Review, preserves }

// Why the editing ended while racks still fail.
pub type Stopped =
  | nothing_changed
  | no_editor
  | editor_failed
  | draft_left(Path)
  | draft_unusable(io.Error)
  | interrupted(unchecked: Map<Text, Setup>)

pub fn Stopped.message(self) -> Text {
  match self {
    :nothing_changed => "no rack was changed in the editor"
    :no_editor => "neither VISUAL nor EDITOR names an editor to correct racks in"
    :editor_failed => "the editor didn't start, or exited with an error"
    :draft_left(path) => "the editor exited with an error, and what it saved is in {path}"
    :draft_unusable(reason) => "the editor's file couldn't be written or read: {reason}"
    :interrupted(_) => "a signal came while the corrections were being checked"
  }
}

// If this fails, `review` still has the corrections that were checked, and the failure any others.
pub fn correct_all(edit review: Review) {
  claim preserves(old review, review)
  claim if succeeds { review.all_pass() }
  claim if (old review).all_pass() { succeeds and user.any_editor never called }

  // The editor is only shown a draft, with no rack that passed at the start or when it was written.
  claim before user.any_editor(text, _, _) {
    last draft.write(current, _) returned text
      and draft.omits_passed_racks(text, old review)
      and draft.omits_passed_racks(text, current)
  }

  // Each round applies the corrections in the text that the editor has just saved, and no others.
  claim before draft.read(text, failing) {
    last open_editor(_) returned text
      and last draft.write(current, _) returned _
      and failing == current.failing()
  }

  claim before Review.correct(_, setups) {
    last draft.read(_, _) returned corrections and setups == corrections.setups
  }

  // A rack that passes in any round stays as it is, and is in no later draft.
  claim every draft.write(earlier, _) returned _ { preserves(earlier, review) }
  claim before draft.write(current, _) {
    every draft.write(earlier, _) returned _ { preserves(earlier, current) }
  }

  var ignored = List<Text>(), last_saved: Text? = none
  while not review.all_pass() {
    // Stating this makes the proofs above quick.
    invariant preserves(old review, review)
    invariant every draft.write(earlier, _) returned _ { preserves(earlier, review) }

    failing = review.failing()
    text = draft.write(review, ignored)

    // A rack that passed at the start still does.
    proof draft.omits_earlier_passes(text, old review, review)
    saved = open_editor(text)
    corrections = draft.read(saved, failing)
    ignored = corrections.ignored
    for explanation in ignored {
      // After a signal, the log would drop the lines that a slow reader hadn't taken.
      io.print_error(system.unquoted_line("mortars: ignored {explanation}"))
    }

    recheck(edit review, corrections.setups)

    // A slip earns another try, but a script that always saves the same text mustn't loop forever.
    if review.failing() == failing and (ignored.is_empty() or last_saved == saved) {
      fail Stopped.nothing_changed
    }

    last_saved = saved
  }
}

// This can take long on a large plan, so it's done where a signal can cut it short.
fn recheck(edit review: Review, setups: Map<Text, Setup>) {
  checked = cores.compute(() => {
    var next = copy review
    next.correct(setups)
    next
  })

  review = checked else fail Stopped.interrupted(setups)
}

fn open_editor(text: Str) -> Text {
  claim if succeeds { last user.any_editor(text, _, _) returned :saved(result) }

  // Otherwise `mortars PLAN > FILE` would send the editor's screen to that file. An editor that's a
  // window or a script needs no terminal.
  terminal.take_over_output(() => {
    with Env = RedirectedEditor { prefix: keys_from_terminal } { run_editor(text) }
  }) catch terminal.NoTerminal(_) {
    with Env = RedirectedEditor { prefix: output_to_stderr } { run_editor(text) }
  }
}

// This leaves our own input unread. `terminal.take_over_input` wouldn't in a job that starts in the
// background. /dev/tty is tried first, since a program can print on a terminal that isn't its own.
const keys_from_terminal: Literal = "[ ! -t 0 ] && (exec </dev/tty) 2>/dev/null && exec </dev/tty;"

// This keeps what the editor prints out of the layout.
const output_to_stderr: Literal = "exec >&2;"

// Redirects the editor's streams. The library has no option for that, but it has `sh` run the
// editor's command, which can be given a prefix.
type RedirectedEditor { prefix: Literal }

RedirectedEditor is Env {
  fn get(self, name: Literal) -> Setting? {
    value = try Env.get(name)
    if name is not "VISUAL" | "EDITOR" or value.is_blank() { return value }
    command: Setting = "{@prefix} {value}"
    command
  }

  forward get_hidden, get_any, args, names
}

fn run_editor(text: Str) -> Text {
  outcome = user.any_editor(text, io.temp_folder(), ".plan") catch e {
    fail Stopped.draft_unusable(e)
  }

  match outcome {
    :saved(edited) => edited
    :no_editor => fail Stopped.no_editor
    :failed(_) => fail Stopped.editor_failed
    :draft_left(path, _) => fail Stopped.draft_left(path)
  }
}
