part of change_feed

// A reader's place in one feed. The producer's token alone wouldn't do, since it takes the position
// to notice that a token resumed in the wrong place.
pub type Cursor {
  // What to ask the producer for next, or none for the oldest entries that it has.
  pub readonly token: Text?,
  // The last number that was delivered, or one less than the first that's wanted.
  pub readonly position: Position,
  // The highest floor that has been announced in time to count.
  pub readonly floor: Sequence,
  // A floor that would come too late, since numbers below it have gone missing with no excuse. No
  // page's floor counts until the cursor has passed them.
  pub readonly refused_floor: Sequence? = none,
  // How many pages may show a hole before the next one calls it a gap.
  pub readonly patience: Patience = 0,
  // The highest number on each page that has waited, for as long as that can count against a hole.
  pub readonly seen_ahead: List<Sequence> = [],
  // The number that the token resumes after, if a wait or a cut has held the token back. The
  // numbers from there to the position will come again, through no fault of the producer's.
  pub readonly token_position: Position? = none,
  // The highest floor that didn't count because its own page ended the feed below it. What's still
  // missing below it is a shortfall at each end of the feed.
  pub readonly shortfall_floor: Sequence? = none,
  // The highest number that any page has had, if a wait, a cut or a refusal has left it ahead of
  // the position. If the feed ends below it, it has gone missing.
  pub readonly highest_seen: Sequence? = none,
} where (token_position else position) <= position

pub type Position = Int where it >= -1
pub type Patience = Int where it >= 0

pub Cursor is Equal

// Save a cursor in the same record or transaction as the effects of its batch.
pub Cursor is Json { omits_defaults = true }
pub Cursor is Bytes

// Returns a cursor that has read nothing, for a feed whose numbers begin at `first`.
pub fn Cursor.start(first: Sequence) -> Cursor {
  claim result.token is none and result.position == first - 1
  claim result.floor == 0 and result.refused_floor is none
  claim result.patience == 0 and result.seen_ahead.is_empty() and result.token_position is none
  claim result.shortfall_floor is none and result.highest_seen is none

  Cursor { token: none, position: first - 1, floor: 0 }
}

// Records a floor that was announced outside the pages, such as in the producer's documentation.
// The caller vouches that it came before the entries below it went missing.
pub fn Cursor.with_floor(self, floor: Sequence) -> Cursor {
  claim result.token == @token and result.position == @position
  claim result.floor == if floor > @floor { floor } else { @floor }
  claim remembers_as_much(result, self)
  claim is_as_patient(result, self) and result.token_position == @token_position

  Cursor { ..copy self, floor: max(@floor, floor) }
}

// Asks with another token, such as one that came with a snapshot. After a token is rejected, pass
// none to start over from the producer's oldest entries. The position stays, so nothing is
// delivered twice.
pub fn Cursor.with_token(self, take token: Text?) -> Cursor {
  claim result.token == old token and result.position == @position
  claim result.floor == @floor and remembers_as_much(result, self)
  claim is_as_patient(result, self)

  token_position = if token == @token { @token_position } else { none }
  Cursor { ..copy self, token, token_position }
}

// Has the reader wait at a hole, and ask for its page again, until this many pages have had a
// number above the hole's first. A wait that's in progress keeps its count.
pub fn Cursor.with_patience(self, patience: Patience) -> Cursor {
  claim result.patience == patience and Cursor { ..result, patience: @patience } == self

  Cursor { ..copy self, patience }
}

// Returns the cursor to try again with, if you don't accept the batch that this one led to. It's in
// the same place, but no floor that comes later will excuse a loss that the batch has shown, or an
// entry of it that the feed then ends without. Its shortfall will be reported again.
pub fn Cursor.with_losses<Change: Owned>(self, batch: Batch<Change>) -> Cursor {
  claim is_same_place(result, self)

  // It refuses a floor that's above all of those losses, and no higher one than it has to.
  spec refused = result.refused_floor else 0
  claim refused >= (@refused_floor else 0)
  claim every event in batch.events {
    if gap_end(event) is some(last) { refused >= min(last + 1, Int.max_value()) }
  }

  claim refused >= (batch.cursor.refused_floor else 0)
  claim result.refused_floor == @refused_floor
    or refused == batch.cursor.refused_floor
    or any event in batch.events { gap_end(event) is some(last) and refused <= last + 1 }

  // It also keeps the batch's shortfall, and the highest number on its page.
  claim (result.shortfall_floor else 0)
    == max(@shortfall_floor else 0, batch.cursor.shortfall_floor else 0)
  claim result.highest_known() == max(@highest_known(), batch.cursor.highest_known())

  // The batch's cursor knows of the losses behind a wait or a cut, which no event shows.
  var refused_floor = higher(@refused_floor, batch.cursor.refused_floor)
  for event in batch.events {
    last = match event {
      :gap(gap) => gap.last
      :shortfall(range) if not range.is_compaction => range.last
      :waiting(hole) => hole.last
      else => continue
    }

    // No floor is above the largest Int, so nothing could excuse that number anyway.
    refused_floor = max(refused_floor else 0, last.saturating_add(1))
  }

  known = batch.cursor.highest_known()
  Cursor {
    ..copy self,
    refused_floor,
    shortfall_floor: higher(@shortfall_floor, batch.cursor.shortfall_floor),
    highest_seen: if known > @highest_known() { known } else { @highest_seen },
  }
}

// The highest number that the feed is known to have got to. A cursor from an earlier version has no
// `highest_seen`, but its wait may tell.
internal fn Cursor.highest_known(self) -> Position {
  max(@position, max(@highest_seen else @position, @seen_ahead.max() else @position))
}

fn higher(a: Sequence?, b: Sequence?) -> Sequence? {
  if a is some(first) and b is some(second) { max(first, second) } else { a else b }
}
