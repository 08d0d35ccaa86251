// What an architect asks to merge, and a second architect's sign-off of it.
import json { Json }
import ./change_request { Sentence, Stamp }
import ./name { Name }

pub type RequestIds = List<Text>
  where 1 <= it.size <= 20 and Set.of(it).size == it.size, "must have 1 to 20 different ids"

pub type WaivedNames = List<Name> where not it.is_empty(), "must name a message"

// It names its messages, so that it can't waive something that the architect hasn't seen.
pub data Override { reason: Sentence, messages: WaivedNames }
pub Override is Json

// `catalog_version` is the one that the architect looked at.
pub data Plan { catalog_version: Size, requests: RequestIds, override: Override? = none }
pub Plan is Json

pub fn Plan.waived(self) -> List<Name> { (@override else return []).messages }

pub data SignOff { signed: Stamp, plan: Plan }
pub SignOff is Json
