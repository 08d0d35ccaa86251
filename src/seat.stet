// What a person may be on the board.
import json { Json }

const name_bytes = ascii_set_where(c => c is 'a'..='z' | '0'..='9' | '_' | '-')

// A team's or a message's name. It has no capitals, so that each has just one spelling.
pub type Name = Text
  where 1 <= it.size <= 64 and it.bytes.all(c => name_bytes.has(c)),
    "must be 1 to 64 of a-z, 0-9, _ and -"

pub data Engineer { team: Name }
pub Engineer is Json

// A person has one seat at most, so an architect never answers for a team.
pub type Seat = architect | engineer(Engineer)
pub Seat is Json { tag = :member("role") }
