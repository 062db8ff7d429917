part of change_feed

// Checks the page that was fetched with this cursor's token.
pub fn check_page<Change: Owned>(cursor: Cursor, take page: Page<Change>) -> Batch<Change> {
  Page { entries, next_token, has_more, floor } = take page
  var events = List<Event<Change>>(), position = cursor.position

  // Without the sort, an entry that's only out of place would be reported missing, and then
  // dropped.
  var sorted = take entries
  sorted.sort_by(entry => entry.sequence)
  for entry in take sorted {
    if entry.sequence <= position { continue }
    if entry.sequence - 1 > position {
      events.push(explain_missing(position + 1, entry.sequence - 1, cursor.floor, floor))
    }

    position = entry.sequence
    events.push(:entry(entry))
  }

  next = Cursor { token: next_token, position, floor: max(cursor.floor, floor) }
  Batch { events, cursor: next, has_more }
}

// A page's own floor excuses nothing on that page, or a producer could cover any loss by raising
// it.
fn explain_missing<Change: Owned>(
  first: Sequence,
  last: Sequence,
  earlier_floor: Sequence,
  page_floor: Sequence,
) -> Event<Change> {
  if last < earlier_floor {
    return :compacted(Compaction { first, last, floor: earlier_floor })
  }

  :gap(Gap { first, last, late_floor: if last < page_floor { page_floor } else { none } })
}
