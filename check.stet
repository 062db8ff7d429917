part of change_feed

// Checks the page that was fetched with this cursor's token.
pub fn check_page<Change: Owned>(cursor: Cursor, take page: Page<Change>) -> Batch<Change> {
  Page { entries, next_token, has_more } = take page
  var events = List<Event<Change>>(), position = cursor.position

  // Without the sort, an entry that's only out of place would be reported missing, and then
  // dropped.
  var sorted = take entries
  sorted.sort_by(entry => entry.sequence)
  for entry in take sorted {
    if entry.sequence <= position { continue }
    if entry.sequence - 1 > position {
      events.push(:gap(Gap { first: position + 1, last: entry.sequence - 1 }))
    }

    position = entry.sequence
    events.push(:entry(entry))
  }

  Batch { events, cursor: Cursor { token: next_token, position }, has_more }
}
