// What a team or a message may be called.

const name_bytes = ascii_set_where(c => c is 'a'..='z' | '0'..='9' | '_' | '-')

// It has no capitals, so that each has just one spelling.
pub type Name = Text
  where 1 <= it.size <= 64 and it.bytes.all(c => name_bytes.has(c)),
    "must be 1 to 64 of a-z, 0-9, _ and -"
