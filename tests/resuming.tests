// A whole consumer, which keeps a ledger in step with a producer that does whatever it likes.
import change_feed { Batch, Cursor, FakeFeed, Fault, Feed, Limit, catch_up, catch_up_at_most }
import json

type Few = Int where 0 <= it <= 3
type Number = Int where 1 <= it <= 16

type Step =
  | append
  | misbehave(Fault)
  | announce(u8)
  | compact
  | hide(Number)
  | show(Number)
  | change_patience(Few)
  | run(pages_until_crash: u8)
  | run_limited(Number)

// All that outlives a run. It's written a batch at a time, as a transaction would be.
data Saved { cursor: Text, delivered: List<Int> = [], missing: List<Int> = [] }

data Crash {}

// Each change is the number of its own entry.
with Feed = FakeFeed<Int>.new([1, 2, 3, 4, 5, 6, 7, 8], page_size: 3)

fn Saved.apply(edit self, batch: Batch<Int>) {
  for event in batch.events {
    match event {
      :entry(entry) => @delivered.push(entry.change)
      :gap(gap) => for number in gap.first..=gap.last { @missing.push(number) }
      :compacted(range) => for number in range.first..=range.last { @missing.push(number) }
      :shortfall(_) | :waiting(_) | :warning(_) => {}
    }
  }

  @cursor = json.encode(batch.cursor)
}

fn Saved.run(edit self, pages_until_crash: Int) {
  var cursor = json.decode<Cursor>(@cursor), pages = 0
  catch_up(edit cursor, (batch: Batch<Int>) => {
    if pages == pages_until_crash { fail Crash {} }
    pages += 1
    @apply(batch)
  })
}

// Returns whether there's more.
fn Saved.run_limited(edit self, limit: Limit) -> Bool {
  var cursor = json.decode<Cursor>(@cursor)
  catch_up_at_most(edit cursor, limit, (batch: Batch<Int>) => @apply(batch))
}

test "each number is delivered or reported once, through any faults and restarts" (
  steps: List<Step>,
) {
  var saved = Saved { cursor: json.encode(Cursor.start(1)) }, newest = 8, faults = 0
  for step in steps {
    match step {
      :append => {
        newest += 1
        Feed.append(newest)
      }
      :misbehave(fault) => {
        faults += 1
        Feed.script([fault])
      }
      :announce(floor) => Feed.announce_floor(min(Int(floor), newest + 1))
      :compact => Feed.compact()
      :hide(number) => Feed.hide(number)
      :show(number) => Feed.show(number)
      :change_patience(patience) =>
        saved.cursor = json.encode(json.decode<Cursor>(saved.cursor).with_patience(patience))
      :run(pages) => saved.run(pages) catch _ {}
      :run_limited(limit) => {
        before = saved.delivered.size
        _ = saved.run_limited(limit) catch _ { false }
        expect saved.delivered.size - before <= limit
      }
    }
  }

  // Each run uses up a fault, if any is left. Then a last entry shows where the feed ends.
  for _ in 0..faults {
    saved.run(1) catch _ {}
  }

  newest += 1
  Feed.append(newest)
  Feed.show(newest)

  // A run ends early only to wait, and it waits at most `patience` times for each number.
  patience = json.decode<Cursor>(saved.cursor).patience
  for _ in 0..=patience * newest { saved.run(Int.max_value()) }

  expect saved.delivered.is_sorted()
  expect (saved.delivered + saved.missing).sorted() == List.filled_by(newest, index => index + 1)
}

test "fetches that are lost or late cost no entry, and repeat none" {
  var saved = Saved { cursor: json.encode(Cursor.start(1)) }
  simulate(() => saved.run(Int.max_value()) catch _ {})
  saved.run(Int.max_value())
  expect saved.delivered == [1, 2, 3, 4, 5, 6, 7, 8] and saved.missing.is_empty()
}

test "limited runs that meet lost or late fetches cost no entry, and repeat none" {
  var saved = Saved { cursor: json.encode(Cursor.start(1)) }
  simulate(
    () => for _ in 0..3 {
      _ = saved.run_limited(2) catch _ { false }
    }
  )
  expect saved.delivered.size <= 6
  expect not saved.run_limited(8)
  expect saved.delivered == [1, 2, 3, 4, 5, 6, 7, 8] and saved.missing.is_empty()
}

test "a wait that meets lost or late fetches still gets its entry" {
  var saved = Saved { cursor: json.encode(Cursor.start(1).with_patience(2)) }
  Feed.hide(5)
  simulate(
    () => for _ in 0..2 {
      saved.run(Int.max_value()) catch _ {}
    }
  )
  Feed.show(5)
  saved.run(Int.max_value())
  expect saved.delivered == [1, 2, 3, 4, 5, 6, 7, 8] and saved.missing.is_empty()
}
