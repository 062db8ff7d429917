part of change_feed

// A reader's place in one feed. The producer's token alone wouldn't do, since it takes the position
// to notice that a token resumed in the wrong place.
//
// It also remembers what pages have shown of the numbers ahead of it. An optional field is none
// when there's nothing to remember. The fields' names are public and saved, so they can't change.
pub type Cursor {
  // What to ask the producer for next, or none for the oldest entries that it has.
  pub readonly token: Text?,
  // The last number that was delivered, or one less than the first that's wanted.
  pub readonly position: Position,
  // The highest floor that has been announced in time to count.
  pub readonly floor: Sequence,
  // Marks the losses that are ahead: it's one more than the last number that's known to be missing
  // with no excuse. A page's floor would come too late for them, so none counts until the cursor
  // has passed them. Despite the name, no page need have given this floor, and no batch need have
  // been refused.
  pub readonly refused_floor: Sequence? = none,
  // How many pages may show a hole before the next one calls it a gap.
  pub readonly patience: Patience = 0,
  // The count of waits. It has an item for each page that waited, which is that page's highest
  // number, since a wait counts only against the holes below that.
  pub readonly seen_ahead: List<Sequence> = [],
  // The number that the token resumes after, if a wait or a cut has held the token back. The
  // numbers from there to the position will come again, through no fault of the producer's.
  pub readonly token_position: Position? = none,
  // The highest floor that didn't count because its own page ended the feed below it. What's still
  // missing below it is a shortfall at each end of the feed.
  pub readonly shortfall_floor: Sequence? = none,
  // The highest number that any page has had, if a wait, a cut or a refused batch has left it ahead
  // of the position. If the feed ends below it, it has vanished.
  pub readonly highest_seen: Sequence? = none,
} where (token_position else position) <= position

pub type Position = Int where it >= -1
pub type Patience = Int where it >= 0

pub Cursor is Equal

// Save a cursor in the same record or transaction as the effects of its batch.
pub Cursor is Json { omits_defaults = true }
pub Cursor is Bytes

// Returns a cursor that has read nothing, for a feed whose numbers begin at `first`.
pub fn Cursor.start(first: Sequence) -> Cursor {
  claim result.token is none and result.position == first - 1
  claim result.floor == 0 and result.refused_floor is none
  claim result.patience == 0 and result.seen_ahead.is_empty() and result.token_position is none
  claim result.shortfall_floor is none and result.highest_seen is none

  Cursor { token: none, position: first - 1, floor: 0 }
}

// Records a floor that was announced outside the pages, such as in the producer's documentation.
// The caller vouches that it came before the entries below it went missing.
pub fn Cursor.with_floor(self, floor: Sequence) -> Cursor {
  claim result.token == @token and result.position == @position
  claim result.floor == if floor > @floor { floor } else { @floor }
  claim remembers_as_much(result, self)
  claim is_as_patient(result, self) and result.token_position == @token_position

  Cursor { ..copy self, floor: max(@floor, floor) }
}

// Asks with another token, such as one that came with a snapshot. After a token is rejected, pass
// none to start over from the producer's oldest entries. The position stays, so nothing is
// delivered twice.
pub fn Cursor.with_token(self, take token: Text?) -> Cursor {
  claim result.token == old token and result.position == @position
  claim result.floor == @floor and remembers_as_much(result, self)
  claim is_as_patient(result, self)

  token_position = if token == @token { @token_position } else { none }
  Cursor { ..copy self, token, token_position }
}

// Has the reader wait at a hole, and ask for its page again, until this many pages have had a
// number above the hole's first. A wait that's in progress keeps its count.
pub fn Cursor.with_patience(self, patience: Patience) -> Cursor {
  claim result.patience == patience and Cursor { ..result, patience: @patience } == self

  Cursor { ..copy self, patience }
}

// Returns the cursor to try again with, if you don't accept the batch that this one led to. It's in
// the same place, but no floor that comes later will excuse a loss that the batch has shown, or an
// entry of it that the feed then ends without. Its shortfall will be reported again.
pub fn Cursor.with_losses<Change: Owned>(self, batch: Batch<Change>) -> Cursor {
  claim is_same_place(result, self)

  // It marks all of those losses, and nothing higher.
  spec mark = losses_below(result)
  claim mark >= losses_below(self) and mark >= losses_below(batch.cursor)
  claim every event in batch.events {
    if gap_end(event) is some(last) { mark >= min(last + 1, Int.max_value()) }
  }

  claim result.refused_floor == @refused_floor
    or mark == batch.cursor.refused_floor
    or any event in batch.events { gap_end(event) is some(last) and mark <= last + 1 }

  // It also keeps the batch's shortfall, and the highest number on its page.
  claim owed_below(result) == max(owed_below(self), owed_below(batch.cursor))
  claim result.highest_known() == max(@highest_known(), batch.cursor.highest_known())

  // The batch's cursor has the losses that are still ahead of it, such as those behind a wait or a
  // cut, which no event shows.
  var refused_floor = higher(@refused_floor, batch.cursor.refused_floor)

  // But it has forgotten the gaps that it passed. This cursor stays behind them, so it takes those
  // from the events.
  for event in batch.events {
    if last_unexcused(event) is some(last) {
      refused_floor = higher(refused_floor, floor_above(last))
    }
  }

  known = batch.cursor.highest_known()
  Cursor {
    ..copy self,
    refused_floor,
    shortfall_floor: higher(@shortfall_floor, batch.cursor.shortfall_floor),
    highest_seen: if known > @highest_known() { known } else { @highest_seen },
  }
}

// Returns the last number that an event says is missing, unless a floor has excused it. The
// claims have their own `gap_end`, so that one slip can't change both.
fn last_unexcused<Change: Owned>(event: Event<Change>) -> Sequence? {
  match event {
    :gap(gap) => gap.last
    :shortfall(range) => if range.is_compaction { none } else { range.last }
    :waiting(hole) => hole.last
    :entry(_) | :compacted(_) | :warning(_) => none
  }
}

// Returns what's missing if the feed ends here, though a floor says that it has got further.
fn Cursor.shortfall(self) -> Shortfall? {
  floor = try unless_passed(higher(@floor, @shortfall_floor), @position)
  Shortfall { first: @position + 1, last: last_below(floor), is_compaction: floor == @floor }
}

// Whether enough pages have waited for a hole that starts at this number.
fn Cursor.has_waited_for(self, first: Sequence) -> Bool {
  @seen_ahead.count(highest => highest > first) >= @patience
}

// The number that the page at this cursor's token should start after.
fn Cursor.resumes_after(self) -> Position { @token_position else @position }

// The highest number that the feed is known to have got to. A cursor from an earlier version has no
// `highest_seen`, but its wait may tell.
internal fn Cursor.highest_known(self) -> Position {
  max(@position, max(@highest_seen else @position, @seen_ahead.max() else @position))
}

// Returns the lowest floor that would excuse this number. No floor is above the largest Int, so
// nothing could excuse that number anyway.
fn floor_above(number: Sequence) -> Sequence { number.saturating_add(1) }

// Returns the last number that a floor covers.
fn last_below(floor: Sequence) -> Position { floor - 1 }

// Returns this floor, unless a reader at this position has passed every number below it.
fn unless_passed(floor: Sequence?, position: Position) -> Sequence? {
  if last_below(try floor) > position { floor } else { none }
}

// Returns the higher of the two, where none is lower than any number.
fn higher(a: Sequence?, b: Sequence?) -> Sequence? {
  if a is some(first) and b is some(second) { max(first, second) } else { a else b }
}
