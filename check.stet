part of change_feed

// Checks the page that was fetched with this cursor's token. If it has a number above the last
// entry that the limit allows, it's cut at that entry, and the batch's cursor asks for it again.
pub fn check_page<Change: Owned>(
  cursor: Cursor,
  take page: Page<Change>,
  limit: Limit = no_limit,
) -> Batch<Change> {
  // promises.stet spells each of these out. The first are about the events.
  spec sent = old page.entries
  spec reached = result.cursor.position
  claim accounts_for_each_number(result.events, cursor.position, reached)
  claim delivers_each_new_number(result.events, cursor.position, reached, sent, limit)
  claim makes_nothing_up(result.events, cursor, sent)
  claim names_late_floors(result.events, old page.floor)
  claim waits_while_patient(result.events, cursor, reached, old page.floor)
  claim keeps_to_limit(result, old page, limit)
  claim reports_shortfall(result, cursor, old page)

  // The rest are about the next cursor.
  claim asks_for_what_is_unread(result, cursor, old page, limit)
  claim counts_waits(result, cursor, old page, limit)
  claim keeps_shortfall(result.cursor, cursor, old page)
  claim knows_highest(result.cursor, cursor, old page)
  claim counts_only_timely_floors(result, cursor, old page, limit)

  Page { entries, next_token, has_more, floor } = take page
  numbers = entries.map(entry => entry.sequence)
  page_end: Position = numbers.max() else -1
  prove every entry in sent { entry.sequence <= page_end }
  prove page_end == -1 or has_number(sent, page_end)
  prove ends_before(old page, floor - 1) == (not has_more and page_end < floor - 1) or floor == 0
  spec highest = cursor.highest_known()
  prove ends_before(old page, highest) == (not has_more and page_end < highest) or highest < 0

  warnings = order_warnings(numbers, cursor.resumes_after())
  var events = warnings.map(warning => Event<Change>.warning(warning)), position = cursor.position
  var delivered = 0

  // Without the sort, an entry that's only out of place would be reported missing, and then
  // dropped.
  var sorted = take entries
  sorted.sort_by(entry => entry.sequence)
  spec all = sorted
  for at, entry in take sorted {
    invariant every done in all[..at] {
      done.sequence <= cursor.position or delivers(events, done.sequence)
    }

    invariant position == cursor.position
      or (delivers(events, position) and at > 0 and position == all[at - 1].sequence)

    invariant delivered == entries_in(events) and delivered <= limit
    invariant if delivered > 0 {
      position > cursor.position
        and events.last() is some(:entry(last))
        and last.sequence == position
    }

    invariant every event in events { event is not :shortfall(_) }

    // The floor from before this page is the only one that excuses anything on it.
    invariant every event in events { is_true_to(event, sent, cursor.floor) }

    if entry.sequence <= position { continue }
    if delivered == limit {
      prove every number: Int {
        leaves_out(numbers, floor, has_more, number) == lacks(old page, number)
      }

      spec ahead = max(position + 1, cursor.floor)
      prove (any number in ahead..floor { leaves_out(numbers, floor, has_more, number) })
        == any number in ahead..floor { lacks(old page, number) }

      cut = cursor.cut_at(position, numbers, floor, has_more)
        .noting_end(cursor, page_end, floor, has_more)
      return Batch { events, cursor: cut, has_more: true }
    }

    if entry.sequence - 1 > position {
      events.push(explain_missing(position + 1, entry.sequence - 1, cursor, floor))
      if events.last() is some(:waiting(_)) {
        prove skips(sent, entry.sequence - 1)
        prove numbers.has(entry.sequence) and not numbers.has(entry.sequence - 1)
        waiting = cursor.waiting_at(position, numbers).noting_end(cursor, page_end, floor, has_more)
        prove floor <= entry.sequence - 1 < losses_below(waiting)
        return Batch { events, cursor: waiting, has_more: false }
      }
    }

    position = entry.sequence
    events.push(:entry(entry))
    delivered += 1
  }

  prove every entry in sent { entry.sequence <= position }
  highest_floor = max(cursor.floor, floor)
  last_owed = max(highest_floor, cursor.shortfall_floor else 0) - 1
  var refused_floor = cursor.refused_floor else 0
  if not has_more and last_owed > position {
    events.push(:shortfall(Shortfall {
      first: position + 1,
      last: last_owed,
      is_compaction: last_owed < cursor.floor,
    }))

    if floor > cursor.floor { refused_floor = max(refused_floor, floor) }
  }

  // A page that was asked for again may end sooner this time, and leave the token still behind.
  token_position = match cursor.token_position {
    some(behind) => max(behind, page_end)
    none => position
  }

  var next = Cursor {
    ..cursor,
    token: next_token,
    position,
    refused_floor,
    seen_ahead: if position == cursor.position { copy cursor.seen_ahead } else { [] },
    token_position: if token_position < position { token_position } else { none },
  }.noting_end(cursor, page_end, floor, has_more)

  // The numbers up to a refused floor are missing already, so no page can excuse them later.
  if (next.refused_floor else 0) - 1 <= position {
    next.floor = highest_floor
    next.refused_floor = none
  }

  Batch { events, cursor: next, has_more }
}

// Adds what a page says of the feed's end to the cursor that it has led to from `before`, however
// much of the page was read, and forgets what that cursor has passed.
fn Cursor.noting_end(
  take self,
  before: Cursor,
  page_end: Position,
  page_floor: Sequence,
  has_more: Bool,
) -> Cursor {
  known = before.highest_known()
  var refused_floor = @refused_floor, shortfall_floor = @shortfall_floor else 0

  // What the feed has ended without is missing already, unless a floor that counts has excused it.
  if not has_more {
    reached = max(max(@position, page_end), before.floor - 1)
    if page_floor - 1 > reached { shortfall_floor = max(shortfall_floor, page_floor) }
    if known > reached { refused_floor = higher(refused_floor, floor_above(known)) }
  }

  highest_seen = max(known, page_end)
  Cursor {
    ..self,
    refused_floor,
    shortfall_floor: if shortfall_floor - 1 > @position { shortfall_floor } else { none },
    highest_seen: if highest_seen > @position { highest_seen } else { none },
  }
}

// Returns the cursor that asks again for a page that has a hole just after this position.
fn Cursor.waiting_at(self, position: Position, numbers: [Sequence]) -> Cursor {
  require position >= @position and not numbers.is_empty()
  claim result.position == position and result.token == @token and result.floor == @floor
  claim result.patience == @patience and result.shortfall_floor == @shortfall_floor
  claim every number: Int {
    if number > position {
      pages_above(result, number)
        == pages_above(self, number) + if any sent in numbers { sent > number } { 1 } else { 0 }
    }
  }

  claim result.refused_floor is some(above)
    and above >= (@refused_floor else 0)
    and (above == @refused_floor
      or (numbers.has(above) and every sent in numbers { sent + 1 != above }))
    and every number: Int {
      if number >= above and any sent in numbers { sent > number } { numbers.has(number) }
    }

  highest = numbers.max() else panic("a hole has a number after it")
  var seen_ahead = @seen_ahead.filter(number => number - 1 > position)
  seen_ahead.push(highest)

  // The page's last hole ends where its last unbroken run of numbers starts.
  var run_start = highest
  sorted = numbers.sorted()
  for at, number in reverse sorted {
    invariant run_start <= highest and every run in run_start..highest + 1 { numbers.has(run) }
    invariant every done in sorted[at..] { done + 1 != run_start }

    if number == run_start - 1 { run_start = number }
  }

  Cursor {
    ..self,
    position,
    refused_floor: max(@refused_floor else 0, run_start),
    seen_ahead,
    token_position: @resumes_after(),
  }
}

// Returns the cursor that asks again for a page that a limit has cut at this position.
fn Cursor.cut_at(
  self,
  position: Position,
  numbers: [Sequence],
  page_floor: Sequence,
  has_more: Bool,
) -> Cursor {
  require position >= @position
  spec ahead = max(position + 1, @floor)
  claim result.position == position and result.token == @token
  claim is_as_patient(result, self) and result.shortfall_floor == @shortfall_floor

  spec is_late = (@refused_floor else 0) > position + 1
    or any number in ahead..page_floor { leaves_out(numbers, page_floor, has_more, number) }
  claim result.floor == if is_late { @floor } else { max(@floor, page_floor) }

  claim (result.refused_floor else position + 1) >= (@refused_floor else 0)
  claim if result.refused_floor is some(above) {
    above == @refused_floor
      or (above > ahead and leaves_out(numbers, page_floor, has_more, above - 1))
  }

  claim every number: Int {
    if number >= ahead and leaves_out(numbers, page_floor, has_more, number) {
      number < (result.refused_floor else 0)
    }
  }

  var refused_floor = @refused_floor else 0
  var is_floor_late = refused_floor - 1 > position

  // No event shows what the page lacks past the cut, but that's missing already. Unless it's
  // excused by now, no floor may excuse it when the page is read again, not even this page's own.
  var reached = max(position, @floor - 1)
  sorted = numbers.sorted()
  for at, number in sorted {
    invariant reached >= ahead - 1
      and (reached == ahead - 1 or (at > 0 and reached == sorted[at - 1]))
    invariant every done in sorted[..at] { done <= reached }
    invariant every absent in ahead..reached + 1 {
      numbers.has(absent) or (absent < refused_floor and (absent >= page_floor or is_floor_late))
    }

    invariant if is_floor_late { is_late } else { (@refused_floor else 0) <= position + 1 }

    if number - 1 > reached {
      prove leaves_out(numbers, page_floor, has_more, reached + 1)
      refused_floor = max(refused_floor, number)
      if page_floor - 1 > reached { is_floor_late = true }
    }

    reached = max(reached, number)
  }

  if not has_more and page_floor - 1 > reached {
    refused_floor = max(refused_floor, page_floor)
    is_floor_late = true
  }

  Cursor {
    ..copy self,
    position,
    floor: if is_floor_late { @floor } else { max(@floor, page_floor) },
    refused_floor: if refused_floor - 1 > position { refused_floor } else { none },
    token_position: @resumes_after(),
  }
}

// Says how a page's numbers fail to rise from the position that its token should resume after.
fn order_warnings(numbers: [Sequence], position: Position) -> List<Warning> {
  var warnings = List<Warning>()
  sorted = numbers.sorted()
  passed = sorted.filter(number => number <= position)
  if passed.first() is some(first) and passed.last() is some(last) {
    warnings.push(:rewound(first, last))
  }

  if not numbers.is_sorted() { warnings.push(:out_of_order) }
  for copies in sorted.chunks_by(number => number) {
    if copies.size > 1 { warnings.push(:repeated(copies[0])) }
  }

  warnings
}

// A page's own floor excuses nothing on that page, or a producer could cover any loss by raising
// it.
fn explain_missing<Change: Owned>(
  first: Sequence,
  last: Sequence,
  cursor: Cursor,
  page_floor: Sequence,
) -> Event<Change> {
  if last < cursor.floor {
    :compacted(Compaction { first, last, floor: cursor.floor })
  } else if last < page_floor {
    :gap(Gap { first, last, late_floor: page_floor })
  } else if not cursor.has_waited_for(first) {
    :waiting(Hole { first, last })
  } else {
    :gap(Gap { first, last })
  }
}
