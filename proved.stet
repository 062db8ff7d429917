// Laws about a whole series of pages. This file is only here for its proofs, and users can't import
// it. Each law is the claim of a function that's named for it, and that runs the real reader.
//
// Order:      a_saved_cursor_reads_back, entries_strictly_rise
// Losses:     no_sent_entry_is_called_missing, no_late_floor_excuses_a_loss,
//             announced_compaction_is_no_gap, a_shortfall_is_reported_again
// Waiting:    waits_keep_to_the_patience, no_hole_is_given_up_early
// Limits:     limits_change_no_entries
// `catch_up`: only_saved_numbers_are_passed
import bytes
import json
import ./change_feed {
  Batch, Cursor, Entry, Event, Feed, Limit, Page, Patience, Sequence, accounts_for, catch_up,
  has_number, check_page, ends_before, gap_end, is_same_place, lacks, losses_below, missing_range,
  no_limit, owed_below, pages_above,
}

// What can happen to a reader between one page and the next.
pub type Step =
  | read(Page<Int>, Limit)
  // The page is read, and `apply` fails on its batch.
  | refuse(Page<Int>, Limit)
  | resume
  | change_token(Text?)
  | learn_floor(Sequence)
  | change_patience(Patience)

fn after(cursor: Cursor, step: Step) -> Cursor {
  match step {
    :read(sent, limit) => check_page(cursor, sent, limit).cursor
    :refuse(sent, limit) => refused(cursor, sent, limit)
    :resume => resumed(cursor)
    :change_token(token) => cursor.with_token(token)
    :learn_floor(floor) => cursor.with_floor(floor)
    :change_patience(patience) => cursor.with_patience(patience)
  }
}

// The cursor that `catch_up` leaves when `apply` fails on this page.
fn refused(cursor: Cursor, page: Page<Int>, limit: Limit) -> Cursor {
  claim is_same_place(result, cursor)
  claim losses_below(result) >= losses_below(cursor)
  claim remembers_losses(result, page)

  cursor.with_losses(check_page(cursor, page, limit))
}

fn resumed(cursor: Cursor) -> Cursor {
  claim result == cursor

  json.try_decode<Cursor>(json.encode(cursor)) else panic("a saved cursor reads back")
}

pub proof fn a_saved_cursor_reads_back(cursor: Cursor) {
  claim json.try_decode<Cursor>(json.encode(cursor)) == cursor
  claim bytes.try_decode<Cursor>(bytes.encode(cursor)) == cursor
}

// Returns the numbers of all the entries that are delivered, whatever the producer sends.
pub fn entries_strictly_rise(start: Cursor, steps: [Step]) -> List<Int> {
  // They strictly increase, so none comes twice, and none is from before the first cursor.
  claim every j in 0..result.size {
    every i in 0..j { result[i] < result[j] }
  }

  claim every number in result { number > start.position }

  var cursor = start, delivered = List<Int>()
  for step in steps {
    invariant cursor.position >= start.position
    invariant every number in delivered { start.position < number <= cursor.position }

    if step is :read(page, limit) {
      batch = check_page(cursor, page, limit)
      for at, event in batch.events {
        invariant every k in at..batch.events.size {
          if batch.events[k] is :entry(later) {
            every number in delivered { number < later.sequence }
          }
        }

        if event is :entry(entry) { delivered.push(entry.sequence) }
      }

      cursor = batch.cursor
    } else {
      cursor = after(cursor, step)
    }
  }

  delivered
}

// Returns the events of a page that's read with any cursor at all.
pub fn no_sent_entry_is_called_missing(
  cursor: Cursor,
  page: Page<Int>,
  limit: Limit = no_limit,
) -> List<Event<Int>> {
  claim every event in result {
    every entry in page.entries {
      if missing_range(event) is some((low, high)) { not (low <= entry.sequence <= high) }
    }
  }

  check_page(cursor, page, limit).events
}

// Whether a step rules out excusing this number from then on. It does if its page lacks the number,
// whether that page was refused, waited or was cut.
//
// A last page that's accepted with no limit rules out the rest of the numbers below its floor too,
// since it leaves none of them undelivered. With a limit, one that the page has may be left for
// later, and be honestly compacted by then.
pub spec fn shows_loss(step: Step, number: Int) -> Bool {
  match step {
    :read(page, limit) =>
      lacks(page, number) or (limit == no_limit and not page.has_more and number < page.floor)
    :refuse(page, _) => lacks(page, number)
    :resume | :change_token(_) | :learn_floor(_) | :change_patience(_) => false
  }
}

// Whether this step's page ends the feed without a number that an earlier page had.
pub spec fn shows_vanished(steps: [Step], at: Int, number: Int) -> Bool {
  0 <= at < steps.size
    and steps[at] is :read(page, _) | :refuse(page, _)
    and not page.has_more
    and not has_number(page.entries, number)
    and any seen in 0..at {
      steps[seen] is :read(sent, _) | :refuse(sent, _) and has_number(sent.entries, number)
    }
}

// Whether a floor above this number came before any page showed its loss, or the caller vouches
// that one did. This goes by the steps alone, and not by what a cursor made of them.
pub spec fn is_excused(steps: [Step], number: Int) -> Bool {
  any at in 0..steps.size {
    match steps[at] {
      :read(page, _) => number < page.floor and every seen in 0..at + 1 {
        not shows_loss(steps[seen], number) and not shows_vanished(steps, seen, number)
      }
      :learn_floor(floor) => number < floor
      :refuse(_, _) | :resume | :change_token(_) | :change_patience(_) => false
    }
  }
}

// Whether each number ahead of the cursor that this page lacks is excused already, or can't be now.
spec fn remembers_losses(cursor: Cursor, page: Page<Int>) -> Bool {
  every number: Int {
    if number > cursor.position and lacks(page, number) {
      number < max(cursor.floor, losses_below(cursor))
    }
  }
}

// Returns the events of a page that's read after some earlier steps.
pub fn no_late_floor_excuses_a_loss(
  first: Sequence,
  earlier: [Step],
  page: Page<Int>,
  limit: Limit = no_limit,
) -> List<Event<Int>> {
  // A loss is never excused unless each of its numbers was below a floor before it showed.
  claim every event in result {
    if event is :compacted(range) {
      every number in range.first..range.last + 1 { is_excused(earlier, number) }
    } else if event is :shortfall(range) and range.is_compaction {
      every number in range.first..range.last + 1 { is_excused(earlier, number) }
    }
  }

  var cursor = Cursor.start(first)
  for at, step in earlier {
    // The floor covers only excused numbers, because the cursor forgets no loss that a page showed.
    invariant every number in cursor.position + 1..cursor.floor { is_excused(earlier, number) }
    invariant every seen in 0..at {
      if earlier[seen] is :read(sent, most) and most == no_limit and not sent.has_more {
        sent.floor <= max(max(cursor.floor, cursor.position + 1), losses_below(cursor))
      }
    }

    invariant every seen in 0..at {
      if earlier[seen] is :read(sent, _) | :refuse(sent, _) { remembers_losses(cursor, sent) }
    }

    // It knows how far the pages have got, so it notices when the feed ends sooner.
    invariant every seen in 0..at {
      if earlier[seen] is :read(sent, _) | :refuse(sent, _) {
        every entry in sent.entries { entry.sequence <= cursor.highest_known() }
      }
    }

    invariant every seen in 0..at {
      every number in cursor.position + 1..Int.max_value() {
        if shows_vanished(earlier, seen, number) {
          number < max(cursor.floor, losses_below(cursor))
        }
      }
    }

    cursor = after(cursor, step)
  }

  check_page(cursor, page, limit).events
}

// Whether the entries so far have reached the floor of each page that says the feed has ended.
pub spec fn never_ends_short(first: Int, steps: [Step]) -> Bool {
  every at in 0..steps.size {
    if steps[at] is :read(page, _) and not page.has_more and page.floor > first {
      any seen in 0..at + 1 {
        steps[seen] is :read(sent, _)
          and any entry in sent.entries { entry.sequence + 1 >= page.floor }
      }
    }
  }
}

// Returns the events of a page that's read after some earlier steps.
pub fn announced_compaction_is_no_gap(
  first: Sequence,
  earlier: [Step],
  page: Page<Int>,
  limit: Limit = no_limit,
) -> List<Event<Int>> {
  // Unless the feed has ended short of a floor, a batch was refused or the reader was given a
  // patience or a limit, no announced compaction is called a gap.
  spec is_orderly = never_ends_short(first, earlier) and every step in earlier {
    step is not :refuse(_, _) | :change_patience(_)
      and if step is :read(_, most) { most == no_limit }
  }

  claim if is_orderly {
    every event in result {
      every step in earlier {
        if step is :read(announcement, _) and gap_end(event) is some(last) {
          last >= announcement.floor
        }
      }
    }
  }

  var cursor = Cursor.start(first)
  for at, step in earlier {
    // With no patience, the cursor has passed every entry so far, so a floor that they reach
    // always counts.
    invariant cursor.position >= first - 1
    invariant if is_orderly {
      cursor.patience == 0
        and cursor.highest_seen is none
        and cursor.seen_ahead.is_empty()
        and every seen in 0..at {
          if earlier[seen] is :read(sent, _) {
            every entry in sent.entries { entry.sequence <= cursor.position }
          }
        }
    }

    invariant if is_orderly {
      cursor.refused_floor is none and every seen in 0..at {
        if earlier[seen] is :read(sent, _) { sent.floor <= cursor.floor }
      }
    }

    cursor = after(cursor, step)
  }

  check_page(cursor, page, limit).events
}

// Whether the cursor has reached any floor that this page ended short of, or will report it again.
spec fn remembers_shortfall(cursor: Cursor, page: Page<Int>) -> Bool {
  if ends_before(page, page.floor - 1) {
    page.floor <= max(cursor.position + 1, max(cursor.floor, owed_below(cursor)))
  }
}

// Returns the batch of a page that's read after some earlier steps.
pub fn a_shortfall_is_reported_again(
  start: Cursor,
  earlier: [Step],
  page: Page<Int>,
  limit: Limit = no_limit,
) -> Batch<Int> {
  // Once the feed has ended short of a floor, a batch that says there's no more reports all that's
  // still missing below it. One that waits stops before the end, at the first of those numbers.
  spec next = result.cursor.position + 1
  claim every step in earlier {
    if step is :read(sent, _) | :refuse(sent, _)
        and ends_before(sent, sent.floor - 1)
        and next < sent.floor {
      result.has_more or any event in result.events {
        (event is :shortfall(range) and range.first == next and range.last + 1 >= sent.floor)
          or (event is :waiting(hole) and hole.first == next)
      }
    }
  }

  var cursor = start
  for at, step in earlier {
    invariant every seen in 0..at {
      if earlier[seen] is :read(sent, _) | :refuse(sent, _) { remembers_shortfall(cursor, sent) }
    }

    cursor = after(cursor, step)
  }

  check_page(cursor, page, limit)
}

// Returns how many batches the reader accepts that wait at this position.
pub fn waits_keep_to_the_patience(position: Int, start: Cursor, steps: [Step]) -> Int {
  // It's no more than the patience, even if that's lowered and raised again along the way.
  spec is_never_higher = every step in steps {
    if step is :change_patience(patience) { patience <= start.patience }
  }

  claim if is_never_higher { result <= start.patience }

  var cursor = start, count = 0
  for step in steps {
    invariant if is_never_higher {
      cursor.patience <= start.patience and count <= start.patience
    }

    invariant if cursor.position < position { count == 0 }
    invariant if cursor.position == position { count <= pages_above(cursor, position + 1) }

    if step is :read(page, limit) {
      batch = check_page(cursor, page, limit)
      if batch.events.last() is some(:waiting(_)) and batch.cursor.position == position {
        count += 1
      }

      cursor = batch.cursor
    } else {
      cursor = after(cursor, step)
    }
  }

  count
}

// How many of these steps are accepted pages that have a number above this one.
pub spec fn accepted_above(steps: [Step], number: Int) -> Int {
  steps.count(
    step => step is :read(page, _) and any entry in page.entries { entry.sequence > number }
  )
}

// Returns the events of a page that's read with this patience, after some earlier steps.
pub fn no_hole_is_given_up_early(
  first: Sequence,
  earlier: [Step],
  patience: Patience,
  page: Page<Int>,
  limit: Limit = no_limit,
) -> List<Event<Int>> {
  // No hole is given up early. This goes by the steps alone, and not by the cursor's own count.
  claim every event in result {
    if event is :gap(gap) and gap.late_floor is none {
      accepted_above(earlier, gap.first) >= patience
    }
  }

  var cursor = Cursor.start(first)
  for at, step in earlier {
    invariant every number: Int {
      if number > cursor.position {
        pages_above(cursor, number) <= accepted_above(earlier[..at], number)
      }
    }

    cursor = after(cursor, step)
  }

  check_page(cursor.with_patience(patience), page, limit).events
}

// Reads a page that doesn't change, with each of these limits in turn, for as long as the cursor
// asks for it again. Returns the numbers that were delivered, or none if the limits ran out first.
pub fn limits_change_no_entries(start: Cursor, page: Page<Int>, limits: [Limit]) -> List<Int>? {
  require start.token != page.next_token

  // They're just the page's new numbers, so they're the same with any limits as with none.
  claim if result is some(numbers) {
    every number: Sequence {
      numbers.has(number) == (number > start.position and has_number(page.entries, number))
    }
  }

  // With no patience, a read that has no limit finishes the page, whatever cuts came before it.
  claim if start.patience == 0 and limits.has(no_limit) { result is not none }

  var cursor = start, delivered = List<Int>()
  for limit in limits {
    invariant cursor.position >= start.position and cursor.token == start.token

    invariant every entry in page.entries {
      if start.position < entry.sequence <= cursor.position { delivered.has(entry.sequence) }
    }

    batch = check_page(cursor, copy page, limit)
    spec before = delivered
    for at, event in batch.events {
      invariant every number in before { delivered.has(number) }
      invariant every done in batch.events[..at] {
        if done is :entry(entry) { delivered.has(entry.sequence) }
      }

      invariant every number in delivered {
        number > start.position and has_number(page.entries, number)
      }

      if event is :entry(entry) { delivered.push(entry.sequence) }
    }

    cursor = batch.cursor
    if cursor.token == page.next_token { return delivered }
  }

  none
}

// Where a consumer saves its batches. Any write may be refused.
pub port Store {
  save(batch: Batch<Int>) -> Bool
}

pub data NotSaved {}

// A consumer of the real `catch_up`, whose claims are about what reaches its own closure.
pub fn only_saved_numbers_are_passed(edit cursor: Cursor) {
  // The cursor never passes a number that wasn't saved, whatever fails.
  claim every number in (old cursor).position + 1..cursor.position + 1 {
    any Store.save(batch) returned true { accounts_for(batch.events, number) }
  } except [Feed]

  // `apply` runs once at each of the calls that the claims of `apply_batches` are about.
  claim Store.save.calls.size == change_feed.hand_over.calls.size except [Feed]

  // It ends as the first cursor or as one that was saved, apart from a refused batch's losses.
  claim is_same_place(cursor, old cursor)
    or any Store.save(batch) returned true { is_same_place(cursor, batch.cursor) } except [Feed]

  claim Store.save returned false
    or cursor == old cursor
    or any Store.save(batch) returned true { cursor == batch.cursor } except [Feed]

  catch_up(edit cursor, (batch: Batch<Int>) => {
    if not Store.save(batch) { fail NotSaved {} }
  })
}
