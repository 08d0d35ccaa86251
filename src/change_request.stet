// A team's request to change its messages.
import json { Json }
import ./change { Change }
import ./seat { Name }

pub type Sentence = Text
  where not it.is_blank() and it.size <= 2_000, "must have some text, and at most 2,000 bytes"

// Who did something, by name, and when.
pub data Stamp { by: Text, at: Moment }
pub Stamp is Json

pub type Status = open | withdrawn | merged

// Its changes are fixed once it's filed. To amend it, a team withdraws it and files another.
pub data ChangeRequest {
  title: Sentence,
  team: Name,
  filed: Stamp,
  changes: List<Change>,
  status: Status = :open,
}
