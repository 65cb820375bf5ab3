// Sends the failing racks to the designer's editor until they all pass.
import cores
import io
import system
import user
import ./draft
import ./editor
import ./fallout { Setup }
import ./review { Review, preserves }

// Why the editing ended while racks still fail.
pub type Stopped =
  | nothing_changed
  | not_edited(editor.NotEdited)
  | interrupted(unchecked: Map<Text, Setup>)

pub fn Stopped.message(self) -> Text {
  match self {
    :nothing_changed => "no rack was changed in the editor"
    :not_edited(reason) => reason.message()
    :interrupted(_) => "a signal came while the corrections were being checked"
  }
}

// If this fails, `review` still has the corrections that were checked, and the failure any others.
pub fn correct_all(edit review: Review) {
  claim preserves(old review, review)
  claim if succeeds { review.all_pass() }
  claim if (old review).all_pass() { succeeds and user.any_editor never called }

  // The editor is only shown a draft, with no rack that passed at the start or when it was written.
  claim before user.any_editor(text, _, _) {
    last draft.write(current, _) returned text
      and draft.omits_passed_racks(text, old review)
      and draft.omits_passed_racks(text, current)
  }

  // Each round applies the corrections in the text that the editor has just saved, and no others.
  claim before draft.read(text, failing) {
    last editor.open(_) returned text
      and last draft.write(current, _) returned _
      and failing == current.failing()
  }

  claim before Review.correct(_, setups) {
    last draft.read(_, _) returned corrections and setups == corrections.setups
  }

  // A rack that passes in any round stays as it is, and is in no later draft.
  claim every draft.write(earlier, _) returned _ { preserves(earlier, review) }
  claim before draft.write(current, _) {
    every draft.write(earlier, _) returned _ { preserves(earlier, current) }
  }

  var ignored = List<Text>(), last_saved: Text? = none
  while not review.all_pass() {
    // Stating this makes the proofs above quick.
    invariant preserves(old review, review)
    invariant every draft.write(earlier, _) returned _ { preserves(earlier, review) }

    failing = review.failing()
    text = draft.write(review, ignored)

    // A rack that passed at the start still does.
    proof draft.omits_earlier_passes(text, old review, review)
    saved = editor.open(text) catch reason { fail Stopped.not_edited(reason) }
    corrections = draft.read(saved, failing)
    ignored = corrections.ignored
    for explanation in ignored {
      // After a signal, the log would drop the lines that a slow reader hadn't taken.
      io.print_error(system.unquoted_line("mortars: ignored {explanation}"))
    }

    recheck(edit review, corrections.setups)

    // A slip earns another try, but a script that always saves the same text mustn't loop forever.
    if review.failing() == failing and (ignored.is_empty() or last_saved == saved) {
      fail Stopped.nothing_changed
    }

    last_saved = saved
  }
}

// This can take long on a large plan, so it's done where a signal can cut it short.
fn recheck(edit review: Review, setups: Map<Text, Setup>) {
  checked = cores.compute(() => {
    var next = copy review
    next.correct(setups)
    next
  })

  review = checked else fail Stopped.interrupted(setups)
}
