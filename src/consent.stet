// When a team's consent is needed, and what a consent covers.
//
// A team consents to figures: to this delay for this message, and to this much more than it had. So
// a consent outlasts other merges for as long as they make neither much worse, and no longer.
import ./catalog { Catalog }
import ./change_request { Accepted, Answer, ChangeRequest }
import ./impact { Impact }
import ./message { Message }
import ./name { Name }

const tolerated_loss_percent = 10

// What this team would be consenting to.
pub fn figures_for(team: Name, impacts: [Impact]) -> List<Accepted> {
  claim are_figures_for(team, impacts, result)

  impacts
    .filter(it => it.message.team == team and it.is_affected())
    .map(it => Accepted { message: it.message, delay: it.delay, added: it.added() })
}

// A request's consents, cut down to the delays that it would give today. If it has come to cost a
// team less than the team accepted, the difference isn't there for other requests to use.
pub fn still_needed(answers: [Answer], impacts: [Impact]) -> List<Answer> {
  claim every message: Message, now: Size?, delay: Int {
    if has_accepted(result, message, now, delay) {
      has_accepted(answers, message, now, delay)
        and any effect in impacts { effect.message == message and delay <= effect.delay }
    }
  }

  answers.filter_map(answer => {
    :consent(figures) = answer.decision else return none
    Answer { ..answer, decision: :consent(figures.filter_map(it => cut_down(it, impacts))) }
  })
}

fn cut_down(accepted: Accepted, impacts: [Impact]) -> Accepted? {
  effect = try impacts.first_where(it => it.message == accepted.message)
  Accepted { ..accepted, delay: min(accepted.delay, effect.delay) }
}

// The longest delay that the message's team has agreed to, in the catalog or in these answers.
pub fn agreed_delay(effect: Impact, answers: [Answer]) -> Size? {
  claim if result is some(agreed) {
    effect.before?.agreed_delay == agreed
      or has_accepted(answers, effect.message, effect.before?.delay, agreed)
  }

  var longest = effect.before?.agreed_delay
  for answer in answers {
    if answer.team != effect.message.team { continue }
    :consent(figures) = answer.decision else continue
    accepted = figures.first_where(it => it.message == effect.message) else continue
    covered = covered_delay(accepted, effect)
    if longest is not some(so_far) or covered > so_far { longest = covered }
  }

  longest
}

// If the message has become faster since the consent, the figure counts as shorter by that much.
fn covered_delay(accepted: Accepted, effect: Impact) -> Size {
  added = accepted.added else return accepted.delay
  now = effect.before else return accepted.delay
  min(accepted.delay, now.delay + added)
}

pub fn is_missing(effect: Impact, answers: [Answer], is_frozen: Bool) -> Bool {
  if not effect.is_affected() { return false }
  agreed = agreed_delay(effect, answers) else return true
  loses_too_much(effect, agreed, is_frozen)
}

// The loss is counted from the agreed delay, and not from today's, or a series of small requests
// could take the whole margin unasked.
fn loses_too_much(effect: Impact, agreed: Size, is_frozen: Bool) -> Bool {
  claim result == not is_tolerable(effect.message, agreed, effect.delay, is_frozen)

  loss = effect.delay - agreed
  margin = effect.message.deadline_us - agreed
  loss > 0 and (is_frozen or loss * 100 > margin * tolerated_loss_percent)
}

// The message keeps nine tenths of the margin that it had at the agreed delay, and after the
// freeze it keeps all of it.
spec fn is_tolerable(message: Message, agreed: Int, delay: Int, is_frozen: Bool) -> Bool {
  delay <= agreed
    or (not is_frozen and 10 * (message.deadline_us - delay) >= 9 * (message.deadline_us - agreed))
}

// The team has accepted this delay or a longer one, and was shown at least as much added delay as
// it takes to get there from the message's delay `now`.
pub spec fn has_accepted(answers: [Answer], message: Message, now: Size?, delay: Int) -> Bool {
  any answer in answers {
    answer.team == message.team
      and answer.decision is :consent(figures)
      and any accepted in figures {
        accepted.message == message
          and delay <= accepted.delay
          and if accepted.added is some(added) and now is some(start) { delay - start <= added }
      }
  }
}

// The message's team has agreed to this delay, or to a longer one. A consent to a request counts
// only as far as that request would delay the message today.
pub spec fn has_agreed(
  current: Catalog,
  requests: [ChangeRequest],
  message: Message,
  delay: Int,
) -> Bool {
  (any request in requests {
    has_accepted(request.answers, message, current.delay_of(message), delay)
      and impact.would_take(current, request.changes, message, delay)
  })
    or any entry in current.entries {
      entry.message == message and entry.agreed_delay is some(agreed) and delay <= agreed
    }
}

// The message is no slower than it is now, or its delay is close to one that its team agreed to.
pub spec fn is_respected(
  current: Catalog,
  requests: [ChangeRequest],
  message: Message,
  delay: Int,
  is_frozen: Bool,
) -> Bool {
  (any entry in current.entries { entry.message == message and delay <= entry.delay })
    or any agreed: Int {
      has_agreed(current, requests, message, agreed)
        and is_tolerable(message, agreed, delay, is_frozen)
    }
}

// The figures are the delays of the team's messages that are new, changed or slower, and no others.
pub spec fn are_figures_for(team: Name, impacts: [Impact], figures: [Accepted]) -> Bool {
  every effect in impacts {
    if effect.message.team == team and effect.is_affected() {
      any accepted in figures { is_figure_for(effect, accepted) }
    }
  }
    and every accepted in figures {
      accepted.message.team == team
        and any effect in impacts { effect.is_affected() and is_figure_for(effect, accepted) }
    }
}

spec fn is_figure_for(effect: Impact, accepted: Accepted) -> Bool {
  accepted.message == effect.message
    and accepted.delay == effect.delay
    and if effect.before is some(was) {
      accepted.added is some(added) and added == effect.delay - was.delay
    } else {
      accepted.added is none
    }
}
