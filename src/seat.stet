// What a person may be on the board.
import json { Json }
import ./name { Name }

pub data Engineer { team: Name }
pub Engineer is Json

// A person has one seat at most, so an architect never answers for a team.
pub type Seat = architect | engineer(Engineer)
pub Seat is Json { tag = :member("role") }
