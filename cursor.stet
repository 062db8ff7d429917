part of change_feed

// A reader's place in one feed. The producer's token alone wouldn't do, since it takes the position
// to notice that a token resumed in the wrong place.
pub type Cursor {
  // What to ask the producer for next, or none for the oldest entries that it has.
  pub readonly token: Text?,
  // The last number that was delivered, or one less than the first that's wanted.
  pub readonly position: Position,
  // The highest floor that has been announced in time to count.
  pub readonly floor: Sequence,
  // A new floor that the feed had already ended below. The numbers up to it went missing with no
  // excuse, so no page's floor counts until they've been delivered or reported.
  pub readonly refused_floor: Sequence? = none,
}

pub type Position = Int where it >= -1

pub Cursor is Equal

// Save a cursor in the same record or transaction as the effects of its batch.
pub Cursor is Json
pub Cursor is Bytes

// Returns a cursor that has read nothing, for a feed whose numbers begin at `first`.
pub fn Cursor.start(first: Sequence) -> Cursor {
  claim result.token is none and result.position == first - 1
  claim result.floor == 0 and result.refused_floor is none

  Cursor { token: none, position: first - 1, floor: 0 }
}

// Records a floor that was announced outside the pages, such as in the producer's documentation.
// The caller vouches that it came before the entries below it went missing.
pub fn Cursor.with_floor(self, floor: Sequence) -> Cursor {
  claim result.token == @token and result.position == @position
  claim result.floor == if floor > @floor { floor } else { @floor }
  claim result.refused_floor == @refused_floor

  Cursor { ..self, floor: max(@floor, floor) }
}

// Asks with another token, such as one that came with a snapshot. After a token is rejected, pass
// none to start over from the producer's oldest entries. The position stays, so nothing is
// delivered twice.
pub fn Cursor.with_token(self, take token: Text?) -> Cursor {
  claim result.token == old token and result.position == @position
  claim result.floor == @floor and result.refused_floor == @refused_floor

  Cursor { ..self, token }
}
