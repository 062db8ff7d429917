// Compares the reader with a slow model that's written from the rules, on pages that may hold
// anything.
import change_feed {
  Batch, Compaction, Cursor, Entry, Event, Gap, Hole, Page, Shortfall, check_page,
}
import json
import random

// The numbers are few, so that entries and floors often meet.
type Number = Int where 0 <= it <= 12

type Small = Int where 1 <= it <= 4

// A page, and the limit that it's read with.
data Sent { numbers: List<Number>, floor: Number, has_more: Bool, limit: Small? = none }

type Few = Int where 0 <= it <= 3
type Step = accept(Sent) | refuse(Sent) | change_patience(Few) | change_token

// The model keeps all of its history, and works out the rest when it's needed.
type Model {
  first: Int,
  accounted_for: List<Int> = [],
  floors: List<Int> = [0],
  // The numbers that were seen to be missing, before any floor that counts was above them.
  unexcused: List<Int> = [],
  // The floor of each page that ended the feed below it, whatever became of its batch.
  unreached: List<Int> = [],
  // The numbers of every page so far, whatever became of its batch.
  ever_sent: List<Number> = [],
  patience: Int = 0,
  // The numbers of each page that was accepted, and not cut, since the count was last wiped.
  counted: List<List<Number>> = [],
  // The numbers that the reader has passed, but its token hasn't.
  due_again: List<Int> = [],
}

fn Model.is_new(self, number: Int) -> Bool { number >= @first and not @accounted_for.has(number) }

// An entry's change is its place on the page, to tell apart those with the same number.
fn Model.read(edit self, sent: Sent) -> List<Event<Int>> {
  if not sent.has_more and sent.numbers.all(number => number + 1 < sent.floor) {
    @unreached.push(sent.floor)
  }

  vanished = @ever_sent.filter(
    number => not sent.has_more
      and not sent.numbers.has(number)
      and @floors.all(floor => number >= floor)
  )
  @ever_sent.extend(sent.numbers)

  before = @accounted_for.size
  events = @pass(sent)
  for number in vanished { @unexcused.push(number) }
  passed = copy @accounted_for[before..]
  if not is_cut(events, sent) { @counted.push(sent.numbers) }
  if waits(events) or is_cut(events, sent) {
    @due_again.extend(passed)
  } else {
    @due_again.retain(number => sent.numbers.all(other => other < number))
  }

  if not waits(events) and not is_cut(events, sent) and not passed.is_empty() { @counted.clear() }
  events
}

fn waits(events: [Event<Int>]) -> Bool { events.any(event => event is :waiting(_)) }

// Whether the page has a number above the last entry allowed, and these events end at that entry.
fn is_cut(events: [Event<Int>], sent: Sent) -> Bool {
  events.count(event => event is :entry(_)) == sent.limit
    and events.last() is some(:entry(last))
    and sent.numbers.any(number => number > last.sequence)
}

// All that's kept of a refused page is its numbers, and what it showed to be missing.
fn Model.refuse(edit self, sent: Sent) -> List<Event<Int>> {
  var trial = copy self
  events = trial.read(sent)
  @unexcused = trial.unexcused
  @unreached = trial.unreached
  @ever_sent = trial.ever_sent
  for event in events {
    if event is :gap(gap) { @unexcused.push(gap.last) }
  }

  events
}

fn Model.pass(edit self, sent: Sent) -> List<Event<Int>> {
  var events = List<Event<Int>>()
  highest_floor = @floors.max() else panic("there's always a floor")
  var missing = List<Int>()
  for number in 0..=12 {
    if not @is_new(number) or sent.numbers.all(other => other < number) { continue }
    place = sent.numbers.find(number) else {
      missing.push(number)
      continue
    }

    if missing.first() is some(first) and missing.last() is some(last) {
      events.push(
        if missing.all(absent => absent < highest_floor) {
          :compacted(Compaction { first, last, floor: highest_floor })
        } else if missing.all(absent => absent < sent.floor) {
          :gap(Gap { first, last, late_floor: sent.floor })
        } else if @counted.count(page => page.any(other => other > first)) >= @patience {
          :gap(Gap { first, last })
        } else {
          :waiting(Hole { first, last })
        }
      )
    }

    if waits(events) {
      for absent in 0..=12 {
        is_skipped = not sent.numbers.has(absent) and sent.numbers.any(other => other > absent)
        if is_skipped { @unexcused.push(absent) }
      }

      return events
    }

    @accounted_for.extend(missing + [number])
    missing.clear()
    events.push(:entry(Entry { sequence: number, change: place }))
    if is_cut(events, sent) {
      @note_rest(sent, highest_floor)
      return events
    }
  }

  var awaited = List<Int>()
  for number in 0..=12 {
    is_owed = number < max(highest_floor, sent.floor) or @unreached.any(floor => number < floor)
    if not sent.has_more and @is_new(number) and is_owed { awaited.push(number) }
  }

  if awaited.first() is some(first) and awaited.last() is some(last) {
    is_compaction = awaited.all(absent => absent < highest_floor)
    events.push(:shortfall(Shortfall { first, last, is_compaction }))
  }

  for number in highest_floor..sent.floor {
    if awaited.has(number) { @unexcused.push(number) }
  }

  if not @unexcused.any(number => @is_new(number)) { @floors.push(sent.floor) }
  events
}

// Notes what a cut page lacks past the cut, and its floor if that comes in time for all below it.
fn Model.note_rest(edit self, sent: Sent, highest_floor: Int) {
  var is_in_time = not @unexcused.any(number => @is_new(number))
  for absent in highest_floor..=12 {
    if not @is_new(absent) or sent.numbers.has(absent) { continue }
    if sent.numbers.any(other => other > absent) or (not sent.has_more and absent < sent.floor) {
      @unexcused.push(absent)
      if absent < sent.floor { is_in_time = false }
    }
  }

  if is_in_time { @floors.push(sent.floor) }
}

// The warnings that a page deserves about its order, judged before it's read.
fn Model.order_warnings(self, sent: Sent) -> List<Event<Int>> {
  var events = List<Event<Int>>()
  passed = sent.numbers.filter(number => not @is_new(number) and not @due_again.has(number))
  if passed.min() is some(first) and passed.max() is some(last) {
    events.push(:warning(:rewound(first, last)))
  }

  for at in 1..sent.numbers.size {
    if sent.numbers[at] < sent.numbers[at - 1] { events.push_unique(:warning(:out_of_order)) }
  }

  for number in 0..=12 {
    if sent.numbers.count(other => other == number) > 1 { events.push(:warning(:repeated(number))) }
  }

  events
}

fn batch_of(cursor: Cursor, sent: Sent, next_token: Str) -> Batch<Int> {
  var entries = List<Entry<Int>>()
  for place, sequence in sent.numbers { entries.push(Entry { sequence, change: place }) }
  page = Page { entries, next_token, has_more: sent.has_more, floor: sent.floor }
  if sent.limit is some(limit) { check_page(cursor, page, limit) } else { check_page(cursor, page) }
}

fn expect_agreement(first: Number, pages: [Sent]) {
  expect_steps_agree(first, 0, pages.map(sent => Step.accept(sent)))
}

fn expect_steps_agree(first: Number, patience: Few, steps: [Step]) {
  var model = Model { first, patience }
  var saved = json.encode(Cursor.start(first).with_patience(patience))
  for at, step in steps {
    cursor = json.decode<Cursor>(saved)
    saved = json.encode(match step {
      :accept(sent) => {
        batch = batch_of(cursor, sent, "{at}")
        var expected = model.order_warnings(sent)
        expected += model.read(sent)
        expect batch.events == expected
        expect (batch.has_more, batch.cursor.token)
          == if is_cut(expected, sent) {
            (true, cursor.token)
          } else if waits(expected) {
            (false, cursor.token)
          } else {
            (sent.has_more, some("{at}"))
          }

        batch.cursor
      }
      :refuse(sent) => {
        batch = batch_of(cursor, sent, "{at}")
        var expected = model.order_warnings(sent)
        expected += model.refuse(sent)
        expect batch.events == expected
        cursor.with_losses(batch)
      }
      :change_patience(changed) => {
        model.patience = changed
        cursor.with_patience(changed)
      }
      :change_token => {
        model.due_again.clear()
        cursor.with_token("{at}")
      }
    })
  }
}

test "the reader agrees with the model, resuming after every page" (
  first: Number,
  pages: List<Sent>,
) {
  expect_agreement(first, pages)
}

// Random pages soon carry the cursor to the end, so these try every way that two short ones can
// meet.
test "the reader agrees with the model on every pair of short pages" {
  var pages = List<Sent>()
  for floor in 0..=5 {
    for has_more in [true, false] {
      pages.push(Sent { numbers: [], floor, has_more })
      for a in 1..=4 {
        for b in 1..=4 { pages.push(Sent { numbers: [a, b], floor, has_more }) }
      }
    }
  }

  for one in pages {
    for two in pages { expect_agreement(1, [one, two]) }
  }
}

// It takes a page to give a late floor, one to repeat it, and one to show the hole.
test "the reader agrees with the model on every three pages of at most one entry" {
  var pages = List<Sent>()
  for floor in [0, 3, 4, 6] {
    for has_more in [true, false] {
      pages.push(Sent { numbers: [], floor, has_more })
      for number in [1, 2, 4, 6] { pages.push(Sent { numbers: [number], floor, has_more }) }
    }
  }

  for one in pages {
    for two in pages {
      for three in pages { expect_agreement(1, [one, two, three]) }
    }
  }
}

test "a patient reader agrees with the model, whatever it refuses or changes" (
  first: Number,
  patience: Few,
  steps: List<Step>,
) {
  expect_steps_agree(first, patience, steps)
}

// Drawn pages are mostly holes. These are mostly whole, and start near the cursor, as real ones do.
test "a patient reader agrees with the model, on pages that creep forward" {
  var rng = random.new(1)
  has_limits = each(false, true)
  for _ in 0..20_000 {
    var steps = List<Step>()
    for at in 0..10 {
      from = rng.below(at + 1)
      sent = Sent {
        numbers: List.filled_by(rng.below(5), i => Number(from + i)).filter(_ => rng.below(4) > 0),
        floor: if rng.below(4) == 0 { rng.below(at + 4) } else { 0 },
        has_more: rng.below(2) == 0,
        limit: if has_limits { Small.of(rng.below(3)) } else { none },
      }

      steps.push(match rng.below(12) {
        0 => :change_patience(rng.below(4))
        1 => :change_token
        2 | 3 => :refuse(sent)
        else => :accept(sent)
      })
    }

    expect_steps_agree(1, rng.below(4), steps)
  }
}
