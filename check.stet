part of change_feed

// Checks the page that was fetched with this cursor's token.
pub fn check_page<Change: Owned>(cursor: Cursor, take page: Page<Change>) -> Batch<Change> {
  Page { entries, next_token, has_more, floor } = take page
  warnings = order_warnings(entries.map(entry => entry.sequence), cursor.position)
  var events = warnings.map(warning => Event<Change>.warning(warning)), position = cursor.position

  // Without the sort, an entry that's only out of place would be reported missing, and then
  // dropped.
  var sorted = take entries
  sorted.sort_by(entry => entry.sequence)
  for entry in take sorted {
    if entry.sequence <= position { continue }
    if entry.sequence - 1 > position {
      events.push(explain_missing(position + 1, entry.sequence - 1, cursor.floor, floor))
    }

    position = entry.sequence
    events.push(:entry(entry))
  }

  var next = Cursor { token: next_token, position, floor: max(cursor.floor, floor) }
  if not has_more and next.floor - 1 > position {
    events.push(:warning(:floor_past_end(next.floor)))

    // The numbers up to this page's floor are missing already, so it can't excuse them later.
    next.floor = cursor.floor
  }

  Batch { events, cursor: next, has_more }
}

// Says how a page's numbers fail to rise from the cursor's position.
fn order_warnings(numbers: [Sequence], position: Position) -> List<Warning> {
  var warnings = List<Warning>()
  sorted = numbers.sorted()
  passed = sorted.filter(number => number <= position)
  if passed.first() is some(first) and passed.last() is some(last) {
    warnings.push(:rewound(first, last))
  }

  if not numbers.is_sorted() { warnings.push(:out_of_order) }
  for copies in sorted.chunks_by(number => number) {
    if copies.size > 1 { warnings.push(:repeated(copies[0])) }
  }

  warnings
}

// A page's own floor excuses nothing on that page, or a producer could cover any loss by raising
// it.
fn explain_missing<Change: Owned>(
  first: Sequence,
  last: Sequence,
  earlier_floor: Sequence,
  page_floor: Sequence,
) -> Event<Change> {
  if last < earlier_floor {
    return :compacted(Compaction { first, last, floor: earlier_floor })
  }

  :gap(Gap { first, last, late_floor: if last < page_floor { page_floor } else { none } })
}
