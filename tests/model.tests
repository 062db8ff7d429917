// Compares the reader with a slow model that's written from the rules, on pages that may hold
// anything.
import change_feed { Compaction, Cursor, Entry, Event, Gap, Page, Shortfall, check_page }
import json

// The numbers are few, so that entries and floors often meet.
type Number = Int where 0 <= it <= 12

data Sent { numbers: List<Number>, floor: Number, has_more: Bool }

// The model keeps all of its history, and works out the rest when it's needed.
type Model {
  first: Int,
  accounted_for: List<Int> = [],
  floors: List<Int> = [0],
  // The numbers that the feed has ended without, before any floor that counts was above them.
  unexcused: List<Int> = [],
}

fn Model.is_new(self, number: Int) -> Bool { number >= @first and not @accounted_for.has(number) }

// An entry's change is its place on the page, to tell apart those with the same number.
fn Model.read(edit self, sent: Sent) -> List<Event<Int>> {
  var events = List<Event<Int>>()
  highest_floor = @floors.max() else panic("there's always a floor")
  var missing = List<Int>()
  for number in 0..=12 {
    if not @is_new(number) or sent.numbers.all(other => other < number) { continue }
    @accounted_for.push(number)
    place = sent.numbers.find(number) else {
      missing.push(number)
      continue
    }

    if missing.first() is some(first) and missing.last() is some(last) {
      events.push(
        if missing.all(absent => absent < highest_floor) {
          :compacted(Compaction { first, last, floor: highest_floor })
        } else if missing.all(absent => absent < sent.floor) {
          :gap(Gap { first, last, late_floor: sent.floor })
        } else {
          :gap(Gap { first, last })
        }
      )
    }

    missing.clear()
    events.push(:entry(Entry { sequence: number, change: place }))
  }

  var awaited = List<Int>()
  for number in 0..max(highest_floor, sent.floor) {
    if not sent.has_more and @is_new(number) { awaited.push(number) }
  }

  if awaited.first() is some(first) and awaited.last() is some(last) {
    is_compaction = awaited.all(absent => absent < highest_floor)
    events.push(:shortfall(Shortfall { first, last, is_compaction }))
  }

  for number in highest_floor..sent.floor {
    if not sent.has_more { @unexcused.push(number) }
  }

  if not @unexcused.any(number => @is_new(number)) { @floors.push(sent.floor) }
  events
}

// The warnings that a page deserves about its order, judged before it's read.
fn Model.order_warnings(self, sent: Sent) -> List<Event<Int>> {
  var events = List<Event<Int>>()
  passed = sent.numbers.filter(number => not @is_new(number))
  if passed.min() is some(first) and passed.max() is some(last) {
    events.push(:warning(:rewound(first, last)))
  }

  for at in 1..sent.numbers.size {
    if sent.numbers[at] < sent.numbers[at - 1] { events.push_unique(:warning(:out_of_order)) }
  }

  for number in 0..=12 {
    if sent.numbers.count(other => other == number) > 1 { events.push(:warning(:repeated(number))) }
  }

  events
}

fn page_of(sent: Sent) -> Page<Int> {
  var entries = List<Entry<Int>>()
  for place, sequence in sent.numbers { entries.push(Entry { sequence, change: place }) }
  Page { entries, next_token: "next", has_more: sent.has_more, floor: sent.floor }
}

fn expect_agreement(first: Number, pages: [Sent]) {
  var model = Model { first }, saved = json.encode(Cursor.start(first))
  for sent in pages {
    batch = check_page(json.decode<Cursor>(saved), page_of(sent))
    saved = json.encode(batch.cursor)

    var expected = model.order_warnings(sent)
    expected += model.read(sent)
    expect batch.events == expected
  }
}

test "the reader agrees with the model, resuming after every page" (
  first: Number,
  pages: List<Sent>,
) {
  expect_agreement(first, pages)
}

// Random pages soon carry the cursor to the end, so these try every way that two short ones can
// meet.
test "the reader agrees with the model on every pair of short pages" {
  var pages = List<Sent>()
  for floor in 0..=5 {
    for has_more in [true, false] {
      pages.push(Sent { numbers: [], floor, has_more })
      for a in 1..=4 {
        for b in 1..=4 { pages.push(Sent { numbers: [a, b], floor, has_more }) }
      }
    }
  }

  for one in pages {
    for two in pages { expect_agreement(1, [one, two]) }
  }
}

// It takes a page to refuse a floor, one to repeat it, and one to show the hole.
test "the reader agrees with the model on every three pages of at most one entry" {
  var pages = List<Sent>()
  for floor in [0, 3, 4, 6] {
    for has_more in [true, false] {
      pages.push(Sent { numbers: [], floor, has_more })
      for number in [1, 2, 4, 6] { pages.push(Sent { numbers: [number], floor, has_more }) }
    }
  }

  for one in pages {
    for two in pages {
      for three in pages { expect_agreement(1, [one, two, three]) }
    }
  }
}
