// The terms that the claims are written in. None of this is compiled.

part of change_feed

// The first and last numbers that an event takes the cursor past.
pub spec fn span<Change: Owned>(event: Event<Change>) -> (Int, Int)? {
  match event {
    :entry(entry) => (entry.sequence, entry.sequence)
    :gap(gap) => (gap.first, gap.last)
    :compacted(range) => (range.first, range.last)
    :shortfall(_) | :waiting(_) | :warning(_) => none
  }
}

// The first and last numbers that an event says are missing.
pub spec fn missing_range<Change: Owned>(event: Event<Change>) -> (Int, Int)? {
  match event {
    :gap(gap) => (gap.first, gap.last)
    :compacted(range) => (range.first, range.last)
    :shortfall(range) => (range.first, range.last)
    :waiting(hole) => (hole.first, hole.last)
    :entry(_) | :warning(_) => none
  }
}

// The last number of a range that an event calls missing with no excuse.
pub spec fn gap_end<Change: Owned>(event: Event<Change>) -> Int? {
  match event {
    :gap(gap) => gap.last
    :shortfall(range) => if range.is_compaction { none } else { range.last }
    :waiting(hole) => hole.last
    :entry(_) | :compacted(_) | :warning(_) => none
  }
}

// Whether a batch with these events ends by waiting at a hole.
pub spec fn waits<Change: Owned>(events: [Event<Change>]) -> Bool {
  events.size > 0 and events[events.size - 1] is :waiting(_)
}

pub spec fn entries_in<Change: Owned>(events: [Event<Change>]) -> Int {
  events.count(event => event is :entry(_))
}

// Whether a batch has all the entries that its limit allows, though its page has a higher number.
pub spec fn is_cut<Change: Owned>(
  batch: Batch<Change>,
  sent: [Entry<Change>],
  limit: Limit,
) -> Bool {
  entries_in(batch.events) == limit and any entry in sent { entry.sequence > batch.cursor.position }
}

// The losses that a cursor remembers are all below this. No number is below 0, so that says it
// remembers none.
internal spec fn losses_below(cursor: Cursor) -> Int { cursor.refused_floor else 0 }

// Likewise for the numbers that it will report as a shortfall, though no floor that counts is above
// them.
internal spec fn owed_below(cursor: Cursor) -> Int { cursor.shortfall_floor else 0 }

// How many of the waits that a cursor has counted were on a page that had a number above this one.
pub spec fn pages_above(cursor: Cursor, number: Int) -> Int {
  cursor.seen_ahead.count(highest => highest > number)
}

// Whether a page lacks this number, and has a higher one.
pub spec fn skips<Change: Owned>(entries: [Entry<Change>], number: Int) -> Bool {
  not has_number(entries, number) and any entry in entries { entry.sequence > number }
}

// Whether a page shows that this number is missing: it skips it, or ends the feed without it though
// its floor is above it.
pub spec fn lacks<Change: Owned>(page: Page<Change>, number: Int) -> Bool {
  not has_number(page.entries, number)
    and ((not page.has_more and number < page.floor)
      or any entry in page.entries { entry.sequence > number })
}

// Whether the reading that led to these events, and got to this position, stopped in this way.
spec fn is_stopped<Change: Owned>(
  stop: Stop,
  events: [Event<Change>],
  reached: Position,
  sent: [Entry<Change>],
  limit: Limit,
) -> Bool {
  match stop {
    :at_end => not waits(events) and every entry in sent { entry.sequence <= reached }
    :at_hole => entries_in(events) < limit
      and events.last() is some(:waiting(hole))
      and skips(sent, hole.last)
    :at_limit => entries_in(events) == limit
      and (any entry in sent { entry.sequence > reached })
      and events.last() is some(:entry(last))
      and last.sequence == reached
  }
}

spec fn is_outline_of<Change: Owned>(outline: Outline, page: Page<Change>) -> Bool {
  outline.floor == page.floor
    and outline.has_more == page.has_more
    and (outline.end == before_all or has_number(page.entries, outline.end))
    and (every entry in page.entries { entry.sequence <= outline.end })
    and is_last_lacked(page, outline.last_lacked, below: Int.max_value())
    and is_last_lacked(page, outline.last_lacked_below_floor, below: page.floor)
}

// Whether this is the last number below a bound that a page lacks, or none if it lacks none.
spec fn is_last_lacked<Change: Owned>(page: Page<Change>, last: Sequence?, below: Int) -> Bool {
  (if last is some(number) { number < below and lacks(page, number) } else { true })
    and every number in (last else before_all) + 1..below { not lacks(page, number) }
}

spec fn is_in_order<Change: Owned>(entries: [Entry<Change>]) -> Bool {
  every j in 0..entries.size {
    every i in 0..j { entries[i].sequence <= entries[j].sequence }
  }
}

// Whether a page ends the feed before it gets to this number.
pub spec fn ends_before<Change: Owned>(page: Page<Change>, number: Int) -> Bool {
  not page.has_more and every entry in page.entries { entry.sequence < number }
}

pub spec fn is_within<Change: Owned>(events: [Event<Change>], after: Int, through: Int) -> Bool {
  every event in events {
    if span(event) is some((first, last)) { after < first <= last <= through }
  }
}

pub spec fn is_rising<Change: Owned>(events: [Event<Change>]) -> Bool {
  every j in 0..events.size {
    every i in 0..j {
      if span(events[i]) is some((_, last)) and span(events[j]) is some((first, _)) { last < first }
    }
  }
}

pub spec fn accounts_for<Change: Owned>(events: [Event<Change>], number: Int) -> Bool {
  any event in events {
    span(event) is some((first, last)) and first <= number <= last
  }
}

pub spec fn delivers<Change: Owned>(events: [Event<Change>], number: Int) -> Bool {
  any event in events { event is :entry(entry) and entry.sequence == number }
}

// Whether an event fits the entries that were sent, and the floor that was known before they were.
// A missing range runs right up to an entry, so none is split to pass part of it off as compaction.
pub spec fn is_true_to<Change: Owned>(
  event: Event<Change>,
  sent: [Entry<Change>],
  floor: Int,
) -> Bool {
  match event {
    :entry(entry) => any original in sent { identical(original, entry) }
    :gap(gap) => gap.last >= floor and has_number(sent, gap.last + 1)
    :compacted(range) =>
      range.last < floor and range.floor == floor and has_number(sent, range.last + 1)
    :shortfall(range) => range.is_compaction == (range.last < floor)
    :waiting(hole) => hole.last >= floor and has_number(sent, hole.last + 1)
    :warning(_) => true
  }
}

pub spec fn has_number<Change: Owned>(entries: [Entry<Change>], number: Int) -> Bool {
  any entry in entries { entry.sequence == number }
}

// Whether two cursors differ in nothing but what they remember of losses.
pub spec fn is_same_place(a: Cursor, b: Cursor) -> Bool {
  a.token == b.token
    and a.position == b.position
    and a.floor == b.floor
    and a.token_position == b.token_position
    and is_as_patient(a, b)
}

// Whether two cursors remember the same of losses.
pub spec fn remembers_as_much(a: Cursor, b: Cursor) -> Bool {
  a.refused_floor == b.refused_floor
    and a.shortfall_floor == b.shortfall_floor
    and a.highest_seen == b.highest_seen
}

// Whether two cursors have the same patience, and have used up as much of it.
pub spec fn is_as_patient(a: Cursor, b: Cursor) -> Bool {
  a.patience == b.patience and a.seen_ahead == b.seen_ahead
}

// Whether `apply_batches` has asked for this many more pages than it has given to `apply`.
spec fn has_pages_in_hand(count: Int) -> Bool {
  read_page.calls.size == hand_over.calls.size + count
}

// What's left of a limit after a batch. Nothing is ever taken from `no_limit`.
spec fn left_after<Change: Owned>(limit: Limit, batch: Batch<Change>) -> Int {
  if limit == no_limit { no_limit } else { limit - entries_in(batch.events) }
}

// Whether this is what's left of `limit`: all of it at first, and then the least that any page has
// left of the limit that it was read with.
spec fn is_left_of<Change: Owned>(limit: Limit, left: Limit) -> Bool {
  left <= limit
    and (every read_page<Change>(_, allowed) returned batch { left <= left_after(allowed, batch) })
    and (left == limit
      or any read_page<Change>(_, allowed) returned batch { left == left_after(allowed, batch) })
}

spec fn has_used_up_limit<Change: Owned>() -> Bool {
  hand_over never failed
    and any read_page<Change>(_, allowed) returned batch { entries_in(batch.events) == allowed }
}

spec fn has_applied_last_page<Change: Owned>() -> Bool {
  any hand_over<Change>(batch, _) returned _ { not batch.has_more }
}
