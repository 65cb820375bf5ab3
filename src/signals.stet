// What SIGINT, SIGTERM and SIGHUP do at each stage of a run.
//
// 1. While the command line is read, a signal ends the program at once.
// 2. While the plan is read, first checked and tilted, it cancels the run and starts a grace period
//    of 5 s. Checking and tilting don't notice a cancel, so they either finish in that time, and
//    the racks are listed as in stage 3, or the program is killed. Nothing has been typed yet.
// 3. From the editing on, it cancels the run with no time limit. The editor, the check of its
//    corrections, the report or the writing of the layout is cut short. The run then lists the
//    racks on standard error, however long a slow reader takes, since they're saved nowhere else.
//    The one exception is Ctrl-C while the editor is open, which is left to the editor.
//
// Once a signalled run has said why it stopped, the program ends by that signal, as shells expect.
// A second Ctrl-C ends it at once, at any stage.
import sockets
import unix

const stop_signals: List<unix.SignalKind> = [:int, :term, :hup]

// Begins stage 2, and returns the exit code that `run` does.
pub fn with_grace_period(run: fn() -> u8) -> u8 {
  (exit_code, received) = sockets.until_signal(stop_signals, 5s, run)
  exit_by(received)
  exit_code
}

// Begins stage 3, inside `with_grace_period`. `ignore_signals` hides a signal from that function,
// so that its 5 s never start, while `until_signal` still cancels `finish`.
pub fn with_no_time_limit<E>(finish: fn() fails E) {
  // A failure is held back, since `until_signal` only says which signal came if it returns.
  var held: E? = none
  (_, received) = sockets.ignore_signals(stop_signals, () => {
    sockets.until_signal(stop_signals, forever, () => finish() catch failure { held = failure })
  })

  exit_by(received)
  if take held is some(failure) { fail failure }
}

// This doesn't stop the run. It takes effect when main returns.
fn exit_by(received: unix.SignalKind?) {
  if received is some(signal) { Signals.exit_with_signal(signal) }
}
