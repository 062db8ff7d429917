// These tests see only what a user's would.
import change_feed { Cursor, Event, FakeFeed, Fault, Feed, Page, ScriptedFeed, read_page }
import ./helpers { describe }

with Feed = FakeFeed<Text>.new(["a", "b", "c", "d", "e", "f"], page_size: 2)

// The changes are shown too, since it's the fake that pairs them with their numbers.
fn describe_with_change(event: Event<Text>) -> Text {
  if event is :entry(entry) { "{entry.sequence}{entry.change}" } else { describe(event) }
}

fn read_one(edit cursor: Cursor) -> Text {
  batch = read_page<Text>(cursor)
  cursor = batch.cursor
  batch.events.map(describe_with_change).join(", ")
}

// Describes the first few pages, with a bar between them.
fn read_pages(count: Size) -> Text {
  var cursor = Cursor.start(1), pages = List<Text>()
  for _ in 0..count { pages.push(read_one(edit cursor)) }
  pages.join(" | ")
}

test "the feed is honest unless it's scripted" {
  expect read_pages(4) == "1a, 2b | 3c, 4d | 5e, 6f | "
}

test "an entry that's appended later is found from the last token" {
  var cursor = Cursor.start(1)
  for _ in 0..4 { _ = read_one(edit cursor) }
  Feed.append("g")
  expect read_one(edit cursor) == "7g"
}

test "it repeats entries" {
  Feed.script([:repeat(1), :repeat(9)])
  expect read_pages(2) == "repeated(2), 1a, 2b | out_of_order, repeated(3), repeated(4), 3c, 4d"
}

test "it skips numbers" {
  Feed.script([:honest, :skip(2)])
  expect read_pages(2) == "1a, 2b | gap 3-4, 5e, 6f"
}

test "it rewinds the cursor" {
  Feed.script([:honest, :honest, :rewind(3)])
  expect read_pages(5) == "1a, 2b | 3c, 4d | rewound(2, 3) | rewound(4, 4), 5e | 6f"
}

test "it compacts falsely" {
  Feed.script([:honest, :compact_falsely(2)])
  expect read_pages(2) == "1a, 2b | gap 3-4 despite 5, 5e, 6f"
}

test "it compacts falsely to the very end" {
  Feed.script([:honest, :compact_falsely(9)])
  expect read_pages(2) == "1a, 2b | short of 3-6"
}

test "it compacts honestly" {
  var cursor = Cursor.start(1)
  Feed.announce_floor(5)
  expect read_one(edit cursor) == "1a, 2b"
  Feed.compact()
  expect read_one(edit cursor) == "compacted 3-4 below 5, 5e, 6f"
}

test "it leaves out a hidden entry, and fills the page with those after it" {
  Feed.hide(2)
  expect read_pages(2) == "1a, gap 2-2, 3c | 4d, 5e"
  Feed.show(2)
  expect read_pages(2) == "1a, 2b | 3c, 4d"
}

test "its token stops at a hidden entry that has nothing after it on the page" {
  var cursor = Cursor.start(1)
  for number in 3..=6 { Feed.hide(number) }
  Feed.script([:honest, each(Fault.honest, :skip(1), :skip(9))])
  expect read_one(edit cursor) == "1a, 2b"
  expect read_one(edit cursor) == ""
  Feed.show(3)
  expect read_one(edit cursor) == "3c"
  Feed.show(4)
  expect read_one(edit cursor) == "4d"
}

test "it has more only if a visible entry follows" {
  for number in 3..=6 { Feed.hide(number) }
  expect not read_page<Text>(Cursor.start(1)).has_more
  Feed.show(6)
  expect read_page<Text>(Cursor.start(1)).has_more
}

test "it reverses a page" {
  Feed.script([:reverse])
  expect read_pages(2) == "out_of_order, 1a, 2b | 3c, 4d"
}

test "it fails a fetch, and then recovers" {
  Feed.script([:unavailable, :reject_token])
  expect read_pages(1) fails :unavailable(_)
  expect read_pages(1) fails :token_rejected
  expect read_pages(1) == "1a, 2b"
}

test "it rejects a token that isn't its own" {
  expect read_page<Text>(Cursor.start(1).with_token("nonsense")) fails :token_rejected
}

test "it numbers its changes from the first number that it's given"
    with Feed = FakeFeed<Text>.new(["a", "b"], page_size: 3, first: 100) {
  var cursor = Cursor.start(100)
  Feed.append("c")
  expect read_one(edit cursor) == "100a, 101b, 102c"
}

test "a second script waits behind the first" {
  Feed.script([:reverse])
  Feed.script([:repeat(1)])
  expect read_pages(3) == "out_of_order, 1a, 2b | repeated(4), 3c, 4d | 5e, 6f"
}

test "a false compaction leaves a higher floor as it was announced" {
  Feed.announce_floor(6)
  Feed.script([:compact_falsely(1)])
  expect read_pages(1) == "gap 1-1 despite 6, 2b, 3c"
}

test "its pages have two entries and start at 1, unless it's told otherwise"
    with Feed = FakeFeed<Text>.new(["a", "b", "c"]) {
  expect read_pages(2) == "1a, 2b | 3c"
}

test "a scripted feed gives its pages in order, and notes each token even once they've run out" {
  pages =
    ["x", "y", "z"].map(token => Page<Text> { entries: [], next_token: token, has_more: true })
  with Feed = ScriptedFeed<Text> { pages } {
    for page in pages { expect Feed<Text>.fetch("any") == :page(page) }
    expect Feed<Text>.fetch(none) is :unavailable(_)
    expect Feed.asked == ["any", "any", "any", none]
  }
}
