// A reader that refuses some of its batches, and saves its cursor and tries again after each page.
import change_feed { Batch, Cursor, Event, Feed, ScriptedFeed, catch_up }
import json
import ./helpers { Refused, page }

type Number = Int where 0 <= it <= 12
type Few = Int where 0 <= it <= 3

data Attempt { numbers: List<Number>, floor: Number, has_more: Bool, is_accepted: Bool }

// Returns the events that `catch_up` gives for this one page.
fn read(edit cursor: Cursor, attempt: Attempt) -> List<Event<Int>> {
  pages = [page(attempt.numbers, attempt.floor, attempt.has_more)]
  var events = List<Event<Int>>()
  with Feed = ScriptedFeed<Int> { pages } {
    catch_up(edit cursor, (batch: Batch<Int>) => {
      events = batch.events
      if not attempt.is_accepted { fail Refused {} }
    }) catch _ {}  // It also fails when it asks for a second page.
  }

  cursor = json.decode<Cursor>(json.encode(cursor))
  events
}

// A number that's reported missing before any floor is above it is never called compacted. Nor
// is one that a page has skipped by then, which goes unreported if it's behind a wait.
fn expect_no_late_excuse(patience: Few, attempts: [Attempt]) {
  var cursor = Cursor.start(1).with_patience(patience), announced = 0, lost = Set<Int>()
  for attempt in attempts {
    for number in announced..(attempt.numbers.max() else 0) {
      if not attempt.numbers.has(number) { lost.add(number) }
    }

    for event in read(edit cursor, attempt) {
      (first, last, is_compaction) = match event {
        :gap(gap) => (gap.first, gap.last, false)
        :compacted(range) => (range.first, range.last, true)
        :shortfall(range) => (range.first, range.last, range.is_compaction)
        :waiting(hole) => (hole.first, hole.last, false)
        :entry(_) | :warning(_) => continue
      }

      for number in first..=last {
        if number >= announced { lost.add(number) }
        expect not (is_compaction and lost.has(number))
      }
    }

    announced = max(announced, attempt.floor)
  }
}

test "no loss is excused later, whichever batches are refused" (attempts: List<Attempt>) {
  for patience in 0..=3 { expect_no_late_excuse(patience, attempts) }
}

// It takes a page to show a loss, one to bring a floor, and one to show the loss again.
test "no loss is excused later, on every three pages of at most one entry" {
  var attempts = List<Attempt>()
  shapes: List<List<Number>> = [[], [1], [3], [5]]
  for numbers in shapes {
    for floor in [0, 3, 5] {
      for has_more in [true, false] {
        for is_accepted in [true, false] {
          attempts.push(Attempt { numbers, floor, has_more, is_accepted })
        }
      }
    }
  }

  patience = each(0, 1)
  for one in attempts {
    for two in attempts {
      for three in attempts { expect_no_late_excuse(patience, [one, two, three]) }
    }
  }
}

test "a page that's refused and sent again comes to what it would have the first time" (
  earlier: List<Attempt>,
  attempt: Attempt,
) {
  var cursor = Cursor.start(1).with_patience(each(0, 1, 2))
  for before in earlier { _ = read(edit cursor, before) }

  var retried = copy cursor
  refused = read(edit retried, Attempt { ..attempt, is_accepted: false })
  accepted = Attempt { ..attempt, is_accepted: true }
  expect read(edit retried, accepted) == refused and read(edit cursor, accepted) == refused
  expect retried == cursor
}
