// A reader that limits its catch-ups, and whose cursor is saved and restored between them.
import change_feed {
  Batch, Cursor, Event, FakeFeed, Feed, ScriptedFeed, catch_up_at_most, read_page,
}
import json
import ./helpers { Reader, describe, last_page, page }

with Feed = FakeFeed<Int>.new([1, 2, 3, 4, 5], page_size: 2)

test "limited calls go on from each other, and say whether there's more" {
  var reader = Reader()
  expect reader.catch_up_at_most(3) == "1, 2, 3; more"
  expect reader.catch_up_at_most(3) == "4, 5; no more"
}

test "a budget that's spent fetches nothing, and leaves the cursor as it was" {
  var cursor = Cursor.start(1), batches = List<Text>()
  with Feed = ScriptedFeed<Int> { pages: List.filled(3, last_page([1, 2, 3, 4, 5])) } {
    for (budget, expected) in [(0, 0), (-1, 0), (2, 1)] {
      expect catch_up_at_most(edit cursor, budget, (batch: Batch<Int>) => {
        batches.push(batch.events.map(describe).join(", "))
      })

      expect Feed.asked.size == expected and batches.size == expected
      if budget <= 0 { expect cursor == Cursor.start(1) }
      cursor = json.decode<Cursor>(json.encode(cursor))
    }
  }

  expect batches == ["1, 2"]
}

test "with any whole numbers as limits, a call gets what its limit allows of what's left" (
  limits: List<Int>,
) {
  var cursor = Cursor.start(1), left = 5
  for limit in limits {
    var delivered = 0
    has_more = catch_up_at_most(edit cursor, limit, (batch: Batch<Int>) => {
      delivered += batch.events.count(event => event is :entry(_))
    })

    expect delivered == limit.clamp(0, left)
    left -= delivered
    expect has_more == (left > 0 or limit <= 0)
  }
}

test "a limit that's reached at the end of a page fetches no further one" {
  var reader = Reader()
  Feed.script([:honest, :honest, :unavailable])
  expect reader.catch_up_at_most(4) == "1, 2, 3, 4; more"
  expect reader.catch_up_at_most(4) == "; failed"  // So this was the third fetch.

  reader = Reader()
  expect reader.catch_up_at_most(5) == "1, 2, 3, 4, 5; no more"
}

test "a page that's cut is asked for with the same token, until its last entry" {
  var reader = Reader()
  with Feed = ScriptedFeed<Int> { pages: List.filled(3, last_page([1, 2, 3], next: "a")) } {
    for told in ["1; more", "2; more", "3; no more"] { expect reader.catch_up_at_most(1) == told }
    expect Feed.asked == [none, none, none] and reader.cursor().token == "a"
  }
}

test "a cut batch has the whole page's warnings, and only entries count toward the limit" {
  var reader = Reader()
  with Feed = ScriptedFeed<Int> { pages: List.filled(2, last_page([2, 1, 1, 4, 5])) } {
    expect reader.catch_up_at_most(3) == "out_of_order, repeated(1), 1, 2, gap 3-3, 4; more"
    expect read_page<Int>(reader.cursor()).events.map(describe)
      == ["out_of_order", "repeated(1)", "5"]
  }
}

test "a hole just past the cut is left for the next call" {
  (patience, second) = each((0, "gap 3-3, 4; no more"), (1, "waiting 3-3; no more"))
  var reader = Reader(patience)
  with Feed = ScriptedFeed<Int> { pages: List.filled(2, last_page([1, 2, 4])) } {
    expect reader.catch_up_at_most(2) == "1, 2; more"
    expect reader.catch_up_at_most(2) == second
  }
}

test "a cut page's floor excuses an entry that has vanished by the next read" {
  var reader = Reader()
  pages = [page([1, 2, 3], floor: 4), last_page([4, 5], floor: 4)]
  with Feed = ScriptedFeed<Int> { pages } {
    expect reader.catch_up_at_most(2) == "1, 2; more"
    expect reader.catch_up_at_most(2) == "compacted 3-3 below 4, 4, 5; no more"
  }
}

test "a page that ends at the limit still has its shortfall" {
  var cursor = Cursor.start(1), events = List<Event<Int>>()
  with Feed = ScriptedFeed<Int> { pages: [last_page([1, 2], floor: 5)] } {
    expect not catch_up_at_most(edit cursor, 2, (batch: Batch<Int>) => events.extend(batch.events))
  }

  expect events.map(describe) == ["1", "2", "short of 3-4"]
  expect events[2] is :shortfall(range) and not range.is_compaction
}

test "a cut batch that's refused is given again" {
  var reader = Reader()
  with Feed = ScriptedFeed<Int> { pages: List.filled(2, last_page([1, 2, 3])) } {
    expect reader.catch_up_at_most(2, is_accepted: false) == "1, 2; refused"
    expect reader.catch_up_at_most(2) == "1, 2; more"
  }
}

test "the limit isn't saved, so the next call may have none" {
  var reader = Reader()
  expect reader.catch_up_at_most(1) == "1; more"
  expect reader.saved == `{"position":1,"floor":0,"token_position":0,"highest_seen":2}`
  expect reader.catch_up() == "2, 3, 4, 5; no more"
}

test "short of its limit, a call fails as one with none does" {
  var reader = Reader()
  Feed.script([:honest, :unavailable])
  expect reader.catch_up_at_most(3) == "1, 2; failed"
  with Feed = ScriptedFeed<Int> { pages: List.filled(2, page([])) } {
    expect reader.catch_up_at_most(1) == "; stalled"
  }
}

test "a rewind to before the page that was cut is warned of" {
  var reader = Reader()
  expect reader.catch_up_at_most(3) == "1, 2, 3; more"
  Feed.script([:rewind(1)])
  expect reader.catch_up_at_most(1) == "rewound(2, 2), 4; more"
}

test "a cut page doesn't add to the count, so a hole that it's the first to show gets its own wait" {
  var reader = Reader(1)
  with Feed = ScriptedFeed<Int> { pages: [last_page([2])] + List.filled(3, last_page([2, 4])) } {
    for told in ["waiting 1-1; no more", "gap 1-1, 2; more", "waiting 3-3; no more"] {
      expect reader.catch_up_at_most(1) == told
    }

    expect reader.catch_up_at_most(1) == "gap 3-3, 4; no more"
  }
}

test "holes that were seen together are given up together, though a limit cuts between them" {
  var reader = Reader(2)
  with Feed = ScriptedFeed<Int> { pages: List.filled(5, last_page([2, 4, 6])) } {
    for _ in 0..2 { expect reader.catch_up_at_most(1) == "waiting 1-1; no more" }
    for told in ["gap 1-1, 2; more", "gap 3-3, 4; more", "gap 5-5, 6; no more"] {
      expect reader.catch_up_at_most(1) == told
    }
  }
}

test "a page of 1,000 numbers with one in fifty rolled back is waited for twice, whatever the limit" {
  limit = each<Int?>(none, 100, 1)
  numbers = List.filled_by(1_000, at => at + 1).filter(number => number % 50 != 25)
  var reader = Reader(2), waits = 0
  while reader.cursor().position < 1_000 {
    if reader.read([last_page(numbers)], limit).contains("waiting") { waits += 1 }
  }

  expect waits == 2
}
