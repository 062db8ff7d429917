// The tests of every part can use these helpers.

import tasks

fn page_of(numbers: [Sequence], floor: Sequence = 0, has_more: Bool = true) -> Page<Text> {
  entries = numbers.map(sequence => Entry<Text> { sequence, change: "change {sequence}" })
  Page { entries, next_token: "next", has_more, floor }
}

fn entry(sequence: Sequence) -> Event<Text> {
  :entry(Entry { sequence, change: "change {sequence}" })
}

fn gap(first: Sequence, last: Sequence, late_floor: Sequence? = none) -> Event<Text> {
  :gap(Gap { first, last, late_floor })
}

fn compacted(first: Sequence, last: Sequence, floor: Sequence) -> Event<Text> {
  :compacted(Compaction { first, last, floor })
}

fn shortfall(first: Sequence, last: Sequence, is_compaction: Bool = false) -> Event<Text> {
  :shortfall(Shortfall { first, last, is_compaction })
}

fn warning(warning: Warning) -> Event<Text> { :warning(warning) }

// Returns the events of these pages, read in turn from this cursor.
fn events_of(pages: [Page<Text>], start: Cursor = Cursor.start(1)) -> List<Event<Text>> {
  var cursor = start, events = List<Event<Text>>()
  for page in pages {
    batch = check_page(cursor, page)
    events.extend(batch.events)
    cursor = batch.cursor
  }

  events
}

test "each page is fetched with the token from the one before" {
  with Feed = ScriptedFeed<Text> { pages: [page_of([1]), page_of([3], has_more: false)] } {
    first = read_page<Text>(Cursor.start(1))
    second = read_page<Text>(first.cursor)
    expect first.events == [entry(1)] and first.has_more
    expect second.events == [gap(2, 2), entry(3)] and not second.has_more
    expect Feed.asked == [none, "next"]
    expect read_page<Text>(second.cursor) fails :unavailable("the script has no more pages")
  }
}

// A producer whose every fetch ends the same way.
type Failing { answer: Feed.fetch<Text> }

Failing is Feed<Text> {
  fn fetch(self, _token: Str?) -> Feed.fetch<Text> { @answer }
}

test "a fetch that fails says why" {
  with Feed = Failing { answer: :token_rejected } {
    expect read_page<Text>(Cursor.start(1)) fails :token_rejected
  }

  with Feed = Failing { answer: :malformed } {
    expect read_page<Text>(Cursor.start(1)) fails :malformed
  }
}

test "each failure has its own message" {
  expect "{FetchError.token_rejected}" == "the producer rejected the cursor's token"
  expect "{FetchError.unavailable("status 503")}" == "the feed is unavailable: status 503"
  expect "{FetchError.timed_out}" == "the fetch timed out"
  expect "{FetchError.canceled}" == "the fetch was canceled"
  expect "{FetchError.malformed}" == "the producer's answer was malformed"
  expect "{Stalled { token: "x" }}"
    == "the feed says that it has more, but its pages go around in a circle"
}

type Slow {}

Slow is Feed<Text> {
  fn fetch(self, _token: Str?) -> Feed.fetch<Text> {
    _ = tasks.sleep(1h)
    if tasks.is_canceled() { :canceled } else { :page(page_of([1])) }
  }
}

test "a caller can limit how long a fetch takes" with Feed = Slow {} {
  expect tasks.limit_waits(1s, () => read_page<Text>(Cursor.start(1))) fails :timed_out
}

test "a fetch that its caller gives up on is canceled, and not timed out" with Feed = Slow {} {
  expect tasks.cancel_when(
    () => read_page<Text>(Cursor.start(1)),
    () => { _ = tasks.sleep(1s) },
  ) fails :canceled
}

test "starting over without a token delivers nothing twice" {
  with Feed = ScriptedFeed<Text> { pages: [page_of([1, 2]), page_of([1, 2, 3])] } {
    cursor = read_page<Text>(Cursor.start(1)).cursor.with_token(none)
    expect read_page<Text>(cursor).events == [warning(:rewound(1, 2)), entry(3)]
    expect Feed.asked == [none, none]
  }
}

test "two feeds can be read side by side" {
  numbers = Page<Int> {
    entries: [Entry { sequence: 1, change: 7 }],
    next_token: "",
    has_more: false,
  }

  with Feed = ScriptedFeed<Text> { pages: [page_of([1])] },
      Feed = ScriptedFeed<Int> { pages: [numbers] } {
    expect read_page<Int>(Cursor.start(1)).events == [:entry(Entry { sequence: 1, change: 7 })]
    expect read_page<Text>(Cursor.start(1)).events == [entry(1)]
  }
}
