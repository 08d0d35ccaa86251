// What an architect asks to merge, and the record of a merge.
import json { Json }
import ./change_request { Stamp }

pub type RequestIds = List<Text>
  where 1 <= it.size <= 20 and Set.of(it).size == it.size, "must have 1 to 20 different ids"

// `catalog_version` is the one that the architect looked at.
pub data Plan { catalog_version: Size, requests: RequestIds }
pub Plan is Json

pub data Merge { merged: Stamp, plan: Plan }
