import tasks
import ./tests/helpers { entry, gap, last_page, page, warning }

test "each page is fetched with the token from the one before" {
  with Feed = ScriptedFeed<Int> { pages: [page([1]), last_page([3])] } {
    first = read_page<Int>(Cursor.start(1))
    second = read_page<Int>(first.cursor)
    expect first.events == [entry(1)] and first.has_more
    expect second.events == [gap(2, 2), entry(3)] and not second.has_more
    expect Feed.asked == [none, "next"]
    expect read_page<Int>(second.cursor) fails :unavailable("the script has no more pages")
  }
}

// A producer whose every fetch ends the same way.
type Failing { answer: Feed.fetch<Int> }

Failing is Feed<Int> {
  fn fetch(self, _token: Str?) -> Feed.fetch<Int> { @answer }
}

test "a fetch that fails says why" {
  with Feed = Failing { answer: :token_rejected } {
    expect read_page<Int>(Cursor.start(1)) fails :token_rejected
  }

  with Feed = Failing { answer: :malformed } {
    expect read_page<Int>(Cursor.start(1)) fails :malformed
  }
}

test "each failure has its own message" {
  expect "{FetchError.token_rejected}" == "the producer rejected the cursor's token"
  expect "{FetchError.unavailable("status 503")}" == "the feed is unavailable: status 503"
  expect "{FetchError.timed_out}" == "the fetch timed out"
  expect "{FetchError.canceled}" == "the fetch was canceled"
  expect "{FetchError.malformed}" == "the producer's answer was malformed"
  expect "{Stalled { token: "x" }}"
    == "the feed says that it has more, but its pages go around in a circle"
}

type Slow {}

Slow is Feed<Int> {
  fn fetch(self, _token: Str?) -> Feed.fetch<Int> {
    _ = tasks.sleep(1h)
    if tasks.is_canceled() { :canceled } else { :page(page([1])) }
  }
}

test "a caller can limit how long a fetch takes" with Feed = Slow {} {
  expect tasks.limit_waits(1s, () => read_page<Int>(Cursor.start(1))) fails :timed_out
}

test "a fetch that its caller gives up on is canceled, and not timed out" with Feed = Slow {} {
  expect tasks.cancel_when(
    () => read_page<Int>(Cursor.start(1)),
    () => { _ = tasks.sleep(1s) },
  ) fails :canceled
}

test "starting over without a token delivers nothing twice" {
  with Feed = ScriptedFeed<Int> { pages: [page([1, 2]), page([1, 2, 3])] } {
    cursor = read_page<Int>(Cursor.start(1)).cursor.with_token(none)
    expect read_page<Int>(cursor).events == [warning(:rewound(1, 2)), entry(3)]
    expect Feed.asked == [none, none]
  }
}

test "two feeds can be read side by side" {
  words = Page<Text> {
    entries: [Entry { sequence: 1, change: "seven" }],
    next_token: "",
    has_more: false,
  }

  with Feed = ScriptedFeed<Int> { pages: [page([1])] },
      Feed = ScriptedFeed<Text> { pages: [words] } {
    expect read_page<Text>(Cursor.start(1)).events
      == [:entry(Entry { sequence: 1, change: "seven" })]
    expect read_page<Int>(Cursor.start(1)).events == [entry(1)]
  }
}
