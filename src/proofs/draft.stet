// Why a draft has no line for a rack that passed, and each line that's saved is accounted for.
part of draft

proof fn failing_names_differ(text: [u8], review: Review, failing: [Entry]) {
  require statements_in(text) == failing.map(entry => some(Statement.rack(entry.rack)))
  require every entry in failing { review.entries.has(entry) and not entry.passes() }
  claim omits_passed_racks(text, review)

  racks_are_listed(failing)
}

// Whether its content is what the grammar says that its text means.
spec fn Line.follows_grammar(self) -> Bool {
  match @content {
    :nothing => grammar.says_nothing(@text)
    :rack(rack) => grammar.statement_in(@text) == some(Statement.rack(rack))
    :unusable(_) =>
      not grammar.says_nothing(@text) and grammar.statement_in(@text) is not some(:rack(_))
  }
}

// Whether its rack, if it has one, has been offered a setup.
spec fn Line.is_among(self, offered: Map<Text, List<Setup>>) -> Bool {
  if @content is :rack(rack) { (offered.get(rack.name) else []).size > 0 }
}

proof fn one_more_line(all: [[u8]], index: Int) {
  require 0 <= index < all.size

  spec before = racks_among(grammar.said_by(all[..index]))
  spec after = racks_among(grammar.said_by(all[..index + 1]))
  claim every name: Text {
    setups_for(name, after)
      == setups_for(name, before)
        + if grammar.statement_in(all[index]) is some(:rack(rack)) and rack.name == name {
          [rack.setup]
        } else {
          []
        }
  }

  grammar.split_at_line(all, index)
}

proof fn racks_are_listed(entries: [Entry]) {
  claim racks_among(entries.map(entry => some(Statement.rack(entry.rack))))
    == entries.map(entry => entry.rack)
}

pub proof fn omits_earlier_passes(text: [u8], earlier: Review, later: Review) {
  require preserves(earlier, later), omits_passed_racks(text, later)
  claim omits_passed_racks(text, earlier)
}
