part of change_feed

// Checks the page that was fetched with this cursor's token. If it has a number above the last
// entry that the limit allows, it's cut at that entry, and the batch's cursor asks for it again.
pub fn check_page<Change: Owned>(
  cursor: Cursor,
  take page: Page<Change>,
  limit: Limit = no_limit,
) -> Batch<Change> {
  // promises.stet spells each of these out. The first are about the events.
  spec sent = old page.entries
  spec reached = result.cursor.position
  claim accounts_for_each_number(result.events, cursor.position, reached)
  claim delivers_each_new_number(result.events, cursor.position, reached, sent, limit)
  claim makes_nothing_up(result.events, cursor, sent)
  claim names_late_floors(result.events, old page.floor)
  claim waits_while_patient(result.events, cursor, reached, old page.floor)
  claim keeps_to_limit(result, old page, limit)
  claim reports_shortfall(result, cursor, old page)

  // The rest are about the next cursor.
  claim asks_for_what_is_unread(result, cursor, old page, limit)
  claim counts_waits(result, cursor, old page, limit)
  claim keeps_shortfall(result.cursor, cursor, old page)
  claim knows_highest(result.cursor, cursor, old page)
  claim counts_only_timely_floors(result, cursor, old page, limit)

  // Without the sort, an entry that's only out of place would be reported missing, and then
  // dropped.
  was_in_order = page.entries.is_sorted_by(entry => entry.sequence)
  var sorted = take page
  if not was_in_order { sorted.entries.sort_by(entry => entry.sequence) }

  outline = Outline.of(sorted)
  prove every number: Int { lacks(sorted, number) == lacks(old page, number) }
  prove is_outline_of(outline, old page)

  var events = order_warnings(sorted.entries, was_in_order, cursor.resumes_after())
  (position, stop) = read_entries(cursor, take sorted.entries, outline.floor, limit, edit events)
  next = cursor.after(outline, position, stop, take sorted.next_token)

  // Each way of stopping has its own promise about the floor.
  prove if stop is :at_end { judges_whole_page(next, cursor, old page) }
  prove if stop is :at_hole { judges_waiting_page(next, cursor, old page) }
  prove if stop is :at_limit { judges_cut_page(next, cursor, old page) }

  if stop is :at_end and not outline.has_more and next.shortfall() is some(range) {
    events.push(:shortfall(range))
  }

  has_more = match stop {
    :at_end => outline.has_more
    :at_hole => false
    :at_limit => true
  }

  Batch { events, cursor: next, has_more }
}

// Adds an event for each new entry and each missing range, up to a hole that it waits at or the
// limit. Returns the last number that it passed, and why it stopped.
fn read_entries<Change: Owned>(
  cursor: Cursor,
  take sorted: List<Entry<Change>>,
  page_floor: Sequence,
  limit: Limit,
  edit events: List<Event<Change>>,
) -> (Position, Stop) {
  proved require is_in_order(sorted) and every event in events { event is :warning(_) }

  spec sent = old sorted
  spec reached = result.0
  claim accounts_for_each_number(events, cursor.position, reached)
  claim delivers_each_new_number(events, cursor.position, reached, sent, limit)
  claim makes_nothing_up(events, cursor, sent)
  claim names_late_floors(events, page_floor)
  claim waits_while_patient(events, cursor, reached, page_floor)
  claim entries_in(events) <= limit and every event in events { event is not :shortfall(_) }
  claim is_stopped(result.1, events, reached, sent, limit)

  // These follow from the rest. They're apart so that a program that adds the package can rule out
  // panics without proving all of that.
  claim result.0 >= cursor.position
  claim result.1 is :at_end or (old sorted).size > 0

  var position = cursor.position, delivered = 0
  for at, entry in take sorted {
    invariant accounts_for_each_number(events, cursor.position, position)
    invariant every done in sent[..at] {
      done.sequence <= position
        and (done.sequence <= cursor.position or delivers(events, done.sequence))
    }

    invariant delivered == entries_in(events) and delivered <= limit
    invariant if delivered > 0 {
      events.last() is some(:entry(last)) and last.sequence == position
    }

    invariant position == cursor.position or (at > 0 and position == sent[at - 1].sequence)
    invariant every event in events { event is not :shortfall(_) | :waiting(_) }

    if entry.sequence <= position { continue }
    if delivered == limit { return (position, :at_limit) }
    if entry.sequence - 1 > position {
      events.push(explain_missing(position + 1, entry.sequence - 1, cursor, page_floor))
      if events.last() is some(:waiting(_)) { return (position, :at_hole) }
    }

    position = entry.sequence
    events.push(:entry(entry))
    delivered += 1
  }

  (position, :at_end)
}

// Says how a page's numbers failed to rise from the position that its token should resume after.
fn order_warnings<Change: Owned>(
  sorted: [Entry<Change>],
  was_in_order: Bool,
  position: Position,
) -> List<Event<Change>> {
  claim every event in result { event is :warning(_) }

  var events = List<Event<Change>>()
  passed = sorted[..sorted.partition_point(entry => entry.sequence <= position)]
  if passed.first() is some(first) and passed.last() is some(last) {
    events.push(:warning(:rewound(first.sequence, last.sequence)))
  }

  if not was_in_order { events.push(:warning(:out_of_order)) }
  for copies in sorted.chunks_by(entry => entry.sequence) {
    if copies.size > 1 { events.push(:warning(:repeated(copies[0].sequence))) }
  }

  events
}

// A page's own floor excuses nothing on that page, or a producer could cover any loss by raising
// it.
fn explain_missing<Change: Owned>(
  first: Sequence,
  last: Sequence,
  cursor: Cursor,
  page_floor: Sequence,
) -> Event<Change> {
  if last < cursor.floor {
    :compacted(Compaction { first, last, floor: cursor.floor })
  } else if last < page_floor {
    :gap(Gap { first, last, late_floor: page_floor })
  } else if not cursor.has_waited_for(first) {
    :waiting(Hole { first, last })
  } else {
    :gap(Gap { first, last })
  }
}
