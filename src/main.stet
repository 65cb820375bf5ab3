// mortars [--tilt] PLAN
//
// Checks each rack of a site plan, opens those that fail in the designer's editor, and prints the
// final layout with a report once they all pass.
//
// signals.stet says what a signal does at each stage of a run.
import cli
import cores
import io
import system
import user
import ./draft
import ./editing
import ./fallout { Setup }
import ./grammar { describes }
import ./plan { Plan }
import ./report
import ./review { Review, is_tilting_of, preserves }
import ./signals

// Checks a fireworks show's mortar racks against the spectator lines and buildings on its plan.
// Racks that fail are opened for correction in $VISUAL or $EDITOR.
data Options {
  plan: cli.File,  // the site plan, which is only read
  tilt: Bool,  // first give each failing rack the nearest whole angle at which it passes, if any
}

Options is cli.Cli { plan as "PLAN" }

// Why a run ended without a layout. `run_and_report` gives each its message and exit code.
type Failure = no_layout(Text) | bad_plan(Text) | write_failed(Text) | reader_gone

fn read_plan(path: Path, is_for_tilting: Bool) -> Plan {
  claim if succeeds {
    any io.read_text(from, _) returned text { from == path and describes(text, result) }
  }

  claim if succeeds { result.is_valid() }
  claim if succeeds and is_for_tilting { result.site.shows_every_crowd() }

  // It only fails if the file can't be read, isn't a valid plan, or isn't fit to be tilted.
  claim if fails {
    io.read_text(path, system.no_limit) failed _
      or plan.parse failed _
      or (is_for_tilting
        and any plan.parse(_) returned parsed { not parsed.site.shows_every_crowd() })
  }

  claim before plan.parse(text) { last io.read_text(path, _) returned text }

  text = io.read_text(path) catch e { fail Failure.bad_plan("{e}") }
  parsed = plan.parse(text) catch e { fail Failure.bad_plan(e.message()) }
  if is_for_tilting and parsed.site.line_without_crowd() is some(name) {
    fail Failure.bad_plan(
      "--tilt needs a crowd area named {name},"
        + " to show where the people at spectator line {name} stand"
    )
  }

  parsed
}

fn print_layout(review: Review) {
  // It says that every rack passes, which mustn't be for want of a rack to check.
  proved require review.entries.size > 0 and review.all_pass()
  claim if succeeds {
    io.printed() is some(output) and describes(output, review.layout())
  }

  // This can take long on a large plan, so it's done where a signal can cut it short.
  made = cores.compute(() => {
    // Callers have proved this, but a proof can't carry that into the closure.
    if not review.all_pass() { panic("every rack passes") }
    report.final(review)
  })

  text = made else fail Failure.no_layout("a signal came while the report was being made")
  prove describes(text, review.layout())
  io.write_stdout(text) catch e {
    if e.reason is :closed { fail Failure.reader_gone }
    fail Failure.write_failed("the output is incomplete: {e}")
  }
}

fn run(options: Options) {
  // The layout that's printed is the plan that was named, apart from its failing racks' setups.
  claim before print_layout(final) {
    any read_plan(path, _) returned original {
      path == options.plan.path() and preserves(Review(original), final)
    }
  }

  // The editing starts from the plan as it's written, or with --tilt from its tilted racks.
  claim before editing.correct_all(start) {
    any read_plan(_, _) returned original {
      planned = Review(original)
      if options.tilt { is_tilting_of(planned, start) } else { start == planned }
    }
  }

  claim before Review.tilt(_) { options.tilt and user.any_editor never called }

  // Once the plan is read, one call of `correct_and_print` edits, prints and decides the outcome.
  claim never uses Stdout except [correct_and_print]
  claim never uses user.any_editor except [correct_and_print]
  claim correct_and_print.calls.size <= 1
  claim if succeeds {
    correct_and_print returned _
  } else {
    after read_plan(_, _) returned _ { correct_and_print failed _ }
  }

  var review = Review(read_plan(options.plan.path(), is_for_tilting: options.tilt))
  if options.tilt { review.tilt() }
  signals.with_no_time_limit(() => correct_and_print(edit review))
}

// Ends by printing the layout, or else by listing the racks as they stand.
fn correct_and_print(edit review: Review) {
  // The layout is just what the editing left, so nothing that's typed is tilted.
  claim before print_layout(final) {
    last editing.correct_all(edited) returned _ and final == edited
  }

  // A call that succeeds prints it once.
  claim print_layout.calls.size <= 1
  claim if succeeds { print_layout returned _ }

  // One that fails shows the designer their corrections instead.
  claim if fails {
    last report.unfinished(_, _) returned text and (text.is_empty() or io.print_error(text) called)
  }

  // Nothing else is printed as a layout, and the editor is shown nothing but a draft.
  claim never uses Stdout except [print_layout]
  claim before user.any_editor(text, _, _) { last draft.write(_, _) returned text }

  editing.correct_all(edit review) catch stopped {
    show_unfinished(review, if stopped is :interrupted(unchecked) { unchecked } else { Map() })
    fail Failure.no_layout(stopped.message())
  }

  print_layout(review) catch failure {
    show_unfinished(review)
    fail failure
  }
}

fn show_unfinished(review: Review, unchecked: Map<Text, Setup> = Map()) {
  text = report.unfinished(review, unchecked)
  if not text.is_empty() { io.print_error(text) }
}

fn report_error(exit_code: u8, message: Str) -> u8 {
  io.report(exit_code, "mortars: {system.unquoted_line(message)}")
}

fn run_and_report(options: Options) -> u8 {
  run(options) catch failure {
    return match failure {
      :no_layout(reason) => report_error(1, "no final layout: {reason}")
      :bad_plan(message) => report_error(2, message)
      :write_failed(message) => report_error(3, message)
      :reader_gone => 141  // As a shell shows SIGPIPE.
    }
  }

  0
}

fn main() -> u8 {
  claim never uses Stdout except [run, cli.read, cli.report]

  options = cli.read<Options>("mortars") catch e { return cli.report(e) }
  signals.with_grace_period(() => run_and_report(options))
}
