// When a limited catch-up stops, and what it returns. cuts.tests has the pages that it stops
// inside.
import change_feed { Batch, Cursor, FakeFeed, Feed, ScriptedFeed, catch_up_at_most }
import json
import ./helpers { Reader, describe, last_page, page }

with Feed = FakeFeed<Int>.new([1, 2, 3, 4, 5], page_size: 2)

test "limited calls go on from each other, and say whether there's more" {
  var reader = Reader()
  expect reader.catch_up_at_most(3) == "1, 2, 3; more"
  expect reader.catch_up_at_most(3) == "4, 5; no more"
}

test "a budget that's spent fetches nothing, and leaves the cursor as it was" {
  var cursor = Cursor.start(1), batches = List<Text>()
  with Feed = ScriptedFeed<Int> { pages: List.filled(3, last_page([1, 2, 3, 4, 5])) } {
    for (budget, expected) in [(0, 0), (-1, 0), (2, 1)] {
      expect catch_up_at_most(edit cursor, budget, (batch: Batch<Int>) => {
        batches.push(batch.events.map(describe).join(", "))
      })

      expect Feed.asked.size == expected and batches.size == expected
      if budget <= 0 { expect cursor == Cursor.start(1) }
      cursor = json.decode<Cursor>(json.encode(cursor))
    }
  }

  expect batches == ["1, 2"]
}

test "with any whole numbers as limits, a call gets what its limit allows of what's left" (
  limits: List<Int>,
) {
  var cursor = Cursor.start(1), left = 5
  for limit in limits {
    var delivered = 0
    has_more = catch_up_at_most(edit cursor, limit, (batch: Batch<Int>) => {
      delivered += batch.events.count(event => event is :entry(_))
    })

    expect delivered == limit.clamp(0, left)
    left -= delivered
    expect has_more == (left > 0 or limit <= 0)
  }
}

test "a limit that's reached at the end of a page fetches no further one" {
  var reader = Reader()
  Feed.script([:honest, :honest, :unavailable])
  expect reader.catch_up_at_most(4) == "1, 2, 3, 4; more"
  expect reader.catch_up_at_most(4) == "; failed"  // So this was the third fetch.

  reader = Reader()
  expect reader.catch_up_at_most(5) == "1, 2, 3, 4, 5; no more"
}

test "the limit isn't saved, so the next call may have none" {
  var reader = Reader()
  expect reader.catch_up_at_most(1) == "1; more"
  expect reader.saved == `{"position":1,"floor":0,"token_position":0,"highest_seen":2}`
  expect reader.catch_up() == "2, 3, 4, 5; no more"
}

test "short of its limit, a call fails as one with none does" {
  var reader = Reader()
  Feed.script([:honest, :unavailable])
  expect reader.catch_up_at_most(3) == "1, 2; failed"
  with Feed = ScriptedFeed<Int> { pages: List.filled(2, page([])) } {
    expect reader.catch_up_at_most(1) == "; stalled"
  }
}

test "a limit doesn't bound a call's fetches after starting over" {
  var reader = Reader()
  expect reader.read([last_page([1, 2, 3])]) == "1, 2, 3; no more"
  reader.save(reader.cursor().with_token(none))
  reader.asked.clear()
  expect reader.read([page([1]), page([2]), page([3]), last_page([4, 5])], limit: 1)
    == "rewound(1, 1), rewound(2, 2), rewound(3, 3), 4; more"
  expect reader.asked.size == 4
}

test "a call whose budget is spent leaves a wait as it was" {
  var reader = Reader(1)
  pages = [last_page([1, 3])]
  expect reader.read(pages) == "1, waiting 2-2; no more"
  expect reader.read(pages, limit: 0) == "; more" and reader.asked.size == 1
  expect reader.read(pages, limit: 5) == "gap 2-2, 3; no more"
}
