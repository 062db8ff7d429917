// What `check_page` claims of the batch that it makes from a cursor, a page and a limit. These are
// written in the terms of rules.stet, and none of this is compiled.

part of change_feed

// Each number that the cursor passes is in exactly one entry, gap or compaction, in order, and no
// other number is in any.
spec fn accounts_for_each_number<Change: Owned>(
  events: [Event<Change>],
  from: Position,
  to: Position,
) -> Bool {
  from <= to
    and is_within(events, from, to)
    and is_rising(events)
    and every number in from + 1..to + 1 { accounts_for(events, number) }
}

// Each new number on the page is delivered, unless it's behind a hole that the reader waits at or
// past the limit.
spec fn delivers_each_new_number<Change: Owned>(
  events: [Event<Change>],
  from: Position,
  to: Position,
  sent: [Entry<Change>],
  limit: Limit,
) -> Bool {
  every entry in sent {
    entry.sequence <= from
      or delivers(events, entry.sequence)
      or (events.last() is some(:waiting(hole)) and entry.sequence > hole.last)
      or (entries_in(events) == limit and entry.sequence > to)
  }
}

// No entry or range is made up, and only the floor from before the page excuses anything on it.
spec fn makes_nothing_up<Change: Owned>(
  events: [Event<Change>],
  cursor: Cursor,
  sent: [Entry<Change>],
) -> Bool {
  every event in events { is_true_to(event, sent, cursor.floor) }
}

// A gap has a late floor just when its page's floor is above all of it.
spec fn names_late_floors<Change: Owned>(events: [Event<Change>], page_floor: Sequence) -> Bool {
  every event in events {
    if event is :gap(gap) {
      if gap.last < page_floor { gap.late_floor == page_floor } else { gap.late_floor is none }
    }
  }
}

// A hole that no floor covers is a gap just when enough earlier pages have been past its first
// number. Otherwise the batch ends there, with the cursor just before it.
spec fn waits_while_patient<Change: Owned>(
  events: [Event<Change>],
  cursor: Cursor,
  to: Position,
  page_floor: Sequence,
) -> Bool {
  every at, event in events {
    if event is :gap(gap) and gap.late_floor is none {
      pages_above(cursor, gap.first) >= cursor.patience
    } else if event is :waiting(hole) {
      pages_above(cursor, hole.first) < cursor.patience
        and hole.last >= page_floor
        and to + 1 == hole.first <= hole.last
        and at == events.size - 1
    }
  }
}

// The limit is exact, and a batch that's cut ends at the last entry allowed.
spec fn keeps_to_limit<Change: Owned>(
  batch: Batch<Change>,
  page: Page<Change>,
  limit: Limit,
) -> Bool {
  entries_in(batch.events) <= limit
    and if is_cut(batch, page.entries, limit) {
      batch.events.last() is some(:entry(last)) and last.sequence == batch.cursor.position
    }
}

// A page that waits or is cut is asked for again. Any other is left behind.
spec fn asks_for_what_is_unread<Change: Owned>(
  batch: Batch<Change>,
  cursor: Cursor,
  page: Page<Change>,
  limit: Limit,
) -> Bool {
  if waits(batch.events) {
    batch.cursor.token == cursor.token and not batch.has_more
  } else if is_cut(batch, page.entries, limit) {
    batch.cursor.token == cursor.token and batch.has_more
  } else {
    batch.cursor.token == page.next_token and batch.has_more == page.has_more
  }
}

// A page that waits is counted. One that's cut keeps the count, and any other that moves on wipes
// it.
spec fn counts_waits<Change: Owned>(
  batch: Batch<Change>,
  cursor: Cursor,
  page: Page<Change>,
  limit: Limit,
) -> Bool {
  next = batch.cursor
  next.patience == cursor.patience
    and if waits(batch.events) {
      every number: Int {
        if number > next.position {
          pages_above(next, number)
            == pages_above(cursor, number)
              + if any entry in page.entries { entry.sequence > number } { 1 } else { 0 }
        }
      }
    } else if next.position == cursor.position or is_cut(batch, page.entries, limit) {
      next.seen_ahead == cursor.seen_ahead
    } else {
      next.seen_ahead.is_empty()
    }
}

// If the feed has ended short of a floor, the numbers in between are reported missing. There's no
// other shortfall. A batch that waits stops before the feed's end.
spec fn reports_shortfall<Change: Owned>(
  batch: Batch<Change>,
  cursor: Cursor,
  page: Page<Change>,
) -> Bool {
  first = batch.cursor.position + 1
  last = max(max(cursor.floor, page.floor), owed_below(cursor)) - 1
  is_due = not batch.has_more and not waits(batch.events) and first <= last
  (not is_due or any event in batch.events { missing_range(event) == (first, last) })
    and every event in batch.events {
      if event is :shortfall(range) {
        not batch.has_more and first == range.first <= range.last == last
      }
    }
}

// The cursor keeps a new floor that the feed has ended short of, until it gets that far.
spec fn keeps_shortfall<Change: Owned>(next: Cursor, cursor: Cursor, page: Page<Change>) -> Bool {
  is_short = page.floor > cursor.floor and ends_before(page, page.floor - 1)
  owed = max(owed_below(cursor), if is_short { page.floor } else { 0 })
  if next.position + 1 < owed { next.shortfall_floor == owed } else { next.shortfall_floor is none }
}

// The cursor knows the highest number so far.
spec fn knows_highest<Change: Owned>(next: Cursor, cursor: Cursor, page: Page<Change>) -> Bool {
  seen = next.highest_seen else next.position
  seen >= cursor.highest_known()
    and (seen == cursor.highest_known() or has_number(page.entries, seen))
    and every entry in page.entries { entry.sequence <= seen }
}

// A page's floor counts unless it comes too late, and the cursor marks the losses that make it so.
spec fn counts_only_timely_floors<Change: Owned>(
  batch: Batch<Change>,
  cursor: Cursor,
  page: Page<Change>,
  limit: Limit,
) -> Bool {
  if waits(batch.events) {
    judges_waiting_page(batch.cursor, cursor, page)
  } else if is_cut(batch, page.entries, limit) {
    judges_cut_page(batch.cursor, cursor, page)
  } else {
    judges_whole_page(batch.cursor, cursor, page)
  }
}

// The floor counts unless the feed has ended below a new floor or a number that it had, on this
// page or an earlier one, and the cursor is still short of that.
spec fn judges_whole_page<Change: Owned>(next: Cursor, cursor: Cursor, page: Page<Change>) -> Bool {
  is_new_at_end = not page.has_more and page.floor > cursor.floor
  mark = max(least_mark(cursor, page), if is_new_at_end { page.floor } else { 0 })
  if next.position + 1 < mark {
    next.floor == cursor.floor and next.refused_floor == mark
  } else {
    next.floor == max(cursor.floor, page.floor) and next.refused_floor is none
  }
}

// The floor is forgotten. The cursor marks the page's last hole, and nothing higher than it has to.
spec fn judges_waiting_page<Change: Owned>(
  next: Cursor,
  cursor: Cursor,
  page: Page<Change>,
) -> Bool {
  least = least_mark(cursor, page)
  next.floor == cursor.floor
    and next.refused_floor is some(mark)
    and mark >= least
    and mark > page.floor
    and (mark == least or skips(page.entries, mark - 1))
    and every number: Int {
      if skips(page.entries, number) { number < mark }
    }
}

// The floor counts unless an earlier loss is still ahead, or it would excuse the page's own. The
// cursor marks the page's unexcused losses, and nothing higher than it has to.
spec fn judges_cut_page<Change: Owned>(next: Cursor, cursor: Cursor, page: Page<Change>) -> Bool {
  ahead = max(next.position + 1, cursor.floor)
  is_late = losses_below(cursor) > next.position + 1
    or any number in ahead..page.floor { lacks(page, number) }
  least = least_mark(cursor, page)
  mark = next.refused_floor else next.position + 1
  next.floor == (if is_late { cursor.floor } else { max(cursor.floor, page.floor) })
    and mark >= least
    and (next.refused_floor is none or mark == least or (mark > ahead and lacks(page, mark - 1)))
    and every number: Int {
      if number >= ahead and lacks(page, number) { number < mark }
    }
}

// What the cursor has to mark, whatever the page itself lacks: its earlier losses, and the highest
// number that it knows of, if the feed now ends before that with no excuse.
spec fn least_mark<Change: Owned>(cursor: Cursor, page: Page<Change>) -> Int {
  highest = cursor.highest_known()
  has_vanished =
    highest > cursor.position and highest >= cursor.floor and ends_before(page, highest)
  max(losses_below(cursor), if has_vanished { min(highest + 1, Int.max_value()) } else { 0 })
}
