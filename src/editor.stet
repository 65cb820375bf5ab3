// Opens a text in the designer's editor, at the terminal if there is one.
import io
import system
import terminal
import user

// Why the editor gave back no text.
pub type NotEdited = no_editor | editor_failed | draft_left(Path) | draft_unusable(io.Error)

pub fn NotEdited.message(self) -> Text {
  match self {
    :no_editor => "neither VISUAL nor EDITOR names an editor to correct racks in"
    :editor_failed => "the editor didn't start, or exited with an error"
    :draft_left(path) => "the editor exited with an error, and what it saved is in {path}"
    :draft_unusable(reason) => "the editor's file couldn't be written or read: {reason}"
  }
}

// Returns the text as the designer saved it.
pub fn open(text: Str) -> Text {
  claim if succeeds { last user.any_editor(text, _, _) returned :saved(result) }

  // Otherwise `mortars PLAN > FILE` would send the editor's screen to that file. An editor that's a
  // window or a script needs no terminal.
  terminal.take_over_output(() => {
    with Env = RedirectedEditor { prefix: keys_from_terminal } { run_editor(text) }
  }) catch terminal.NoTerminal(_) {
    with Env = RedirectedEditor { prefix: output_to_stderr } { run_editor(text) }
  }
}

fn run_editor(text: Str) -> Text {
  outcome = user.any_editor(text, io.temp_folder(), ".plan") catch e {
    fail NotEdited.draft_unusable(e)
  }

  match outcome {
    :saved(edited) => edited
    :no_editor => fail NotEdited.no_editor
    :failed(_) => fail NotEdited.editor_failed
    :draft_left(path, _) => fail NotEdited.draft_left(path)
  }
}

// Gives the editor its keys from the terminal, and leaves our own input unread. Each part runs only
// if the one before it succeeded:
// - `[ ! -t 0 ]` tests that the input isn't a terminal already.
// - `(exec </dev/tty) 2>/dev/null` quietly tries to open the terminal, since a program can print on
//   one that isn't its own. It does so in a subshell, because a failed `exec` ends its shell.
// - `exec </dev/tty` makes the terminal the input of this shell, and so of the editor.
//
// The shell does this because `terminal.take_over_input` fails in a job that's in the background.
const keys_from_terminal: Literal = "[ ! -t 0 ] && (exec </dev/tty) 2>/dev/null && exec </dev/tty;"

// This keeps what the editor prints out of the layout.
const output_to_stderr: Literal = "exec >&2;"

// Redirects the editor's streams. The library has no option for that, but it has `sh` run the
// editor's command, which can be given a prefix.
type RedirectedEditor { prefix: Literal }

RedirectedEditor is Env {
  fn get(self, name: Literal) -> Setting? {
    value = try Env.get(name)
    if name is not "VISUAL" | "EDITOR" or value.is_blank() { return value }
    command: Setting = "{@prefix} {value}"
    command
  }

  forward get_hidden, get_any, args, names
}
