// A team's request to change its messages, or the allowance for errors.
import json { Json }
import ./change { Change }
import ./message { Message }
import ./name { Name }

pub type Sentence = Text
  where not it.is_blank() and it.size <= 2_000, "must have some text, and at most 2,000 bytes"

// Who did something, by name, and when.
pub data Stamp { by: Text, at: Moment }
pub Stamp is Json

pub type Status = open | withdrawn | merged

// `added` is how much of the delay was shown as the request's doing. It's none if the request adds
// or changes the message, or if the consent was saved before the board kept this.
pub data Accepted { message: Message, delay: Size, added: Size? = none }

pub type Decision = consent(List<Accepted>) | objection(Sentence)
pub data Answer { team: Name, given: Stamp, decision: Decision }

// Its changes are fixed once it's filed. To amend it, a team withdraws it and files another.
pub data ChangeRequest {
  title: Sentence,
  team: Name,
  filed: Stamp,
  changes: List<Change>,
  status: Status = :open,
  answers: List<Answer> = [],  // each team's latest
}

// The request's own team, if that objects to it.
pub fn ChangeRequest.objected_by(self) -> Name? {
  if @answers.any(it => it.team == @team and it.decision is :objection(_)) { @team } else { none }
}

pub fn ChangeRequest.set_answer(edit self, take answer: Answer) {
  // The team's earlier answer is gone, so a consent doesn't outlast an objection.
  claim @answers.has(old answer)
  claim every kept in @answers { kept.team != old answer.team or kept == old answer }

  @answers.retain(earlier => earlier.team != answer.team)
  @answers.push(answer)
}
