// What an architect asks to merge, a second architect's sign-off, and the record of a merge.
import json { Json }
import ./catalog { Catalog }
import ./change_request { Sentence, Stamp }
import ./history { DelayChange }
import ./seat { Name }
import ./timing { Allowance }

pub type RequestIds = List<Text>
  where 1 <= it.size <= 20 and Set.of(it).size == it.size, "must have 1 to 20 different ids"

pub type WaivedNames = List<Name> where not it.is_empty(), "must name a message"

// It names its messages, so that it can't waive something that the architect hasn't seen.
pub data Override { reason: Sentence, messages: WaivedNames }
pub Override is Json

// `catalog_version` is the one that the architect looked at.
pub data Plan { catalog_version: Size, requests: RequestIds, override: Override? = none }
pub Plan is Json

pub fn Plan.waived(self) -> List<Name> { (@override else return []).messages }

pub data SignOff { signed: Stamp, plan: Plan }
pub SignOff is Json

pub data Merge {
  merged: Stamp,
  plan: Plan,
  signed_off: Stamp? = none,
  delays: List<DelayChange>? = none,  // none only if it was saved before merges kept them
  errors: Allowance? = none,          // the allowance as the merge left it
}

pub spec fn Merge.has_slowed(self, team: Str) -> Bool {
  @delays is some(delays) and any kept in delays { kept.message.team == team and kept.is_slower() }
}

// Such a record shows a team slowed just if one of its messages takes longer than its name did.
pub proof fn shows_each_slowed_team(record: Merge, current: Catalog, next: Catalog, team: Text) {
  require record.delays is some(delays) and history.are_delay_changes(current, next, delays)
  claim record.has_slowed(team) == any entry in next.entries {
    entry.message.team == team and any was in current.entries {
      was.message.name == entry.message.name and entry.delay > was.delay
    }
  }
}
