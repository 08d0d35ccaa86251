// What can stand between a request and the catalog.
import ./message { Message }
import ./name { Name }

pub table Kind   | explanation: Str {
  outdated       | "the message has changed"
  changed_twice  | "the message is changed more than once"
  name_taken     | "another message has this name"
  priority_taken | "another message has this priority"
  catalog_full   | "the catalog has no room for another message"
  overloaded     | "the wire is too full for this message's delay to have a bound"
  too_complex    | "the wire is so full that this message's delay takes too long to calculate"
  unsafe         | "a safety message would miss its deadline"
  late           | "the message would miss its deadline"
  needs_consent  | "the message would lose too much margin, and its team hasn't consented to that"
  not_called_in  | "a request that hasn't called in the message's team would delay it in this merge"
  objected       | "the request's own team objects to it"
}

// The problem is with the message that has this name, which belongs to this team. One with the
// allowance for errors has neither, and an objection has just the team.
pub data Problem { kind: Kind, name: Name?, team: Name? }

pub fn Problem.new(kind: Kind, message: Message) -> Problem {
  Problem { kind, name: message.name, team: message.team }
}

pub fn Problem.with_allowance(kind: Kind) -> Problem { Problem { kind, name: none, team: none } }

// When the changes found the figures that they replace. An undo takes them from its merge.
pub table Origin | event: Str {
  filing         | "the request was filed"
  undone_merge   | "that merge"
}

pub fn Problem.explanation(self, origin: Origin) -> Text {
  match (@kind, @name) {
    (:outdated, none) => "the allowance for errors has changed since {origin.event}"
    (:outdated, _) => "{@kind.explanation} since {origin.event}"
    (:changed_twice, none) => "the allowance for errors is changed more than once"
    else => @kind.explanation
  }
}
