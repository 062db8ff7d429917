import change_feed {
  Batch, Cursor, Entry, Event, FakeFeed, Feed, Gap, Page, ScriptedFeed, Stalled, catch_up,
}

with Feed = FakeFeed<Text>.new(["a", "b", "c", "d", "e"], page_size: 2)

fn changes_in(batch: Batch<Text>) -> Text {
  batch.events
    .filter_map(event => if event is :entry(entry) { some(entry.change) } else { none })
    .join("")
}

fn read_into(edit cursor: Cursor, edit seen: Text) {
  catch_up(edit cursor, (batch: Batch<Text>) => seen.add(changes_in(batch)))
}

test "it reads to the end, and later picks up what's new" {
  var cursor = Cursor.start(1), seen = ""
  read_into(edit cursor, edit seen)
  expect seen == "abcde" and cursor.position == 5
  Feed.append("f")
  read_into(edit cursor, edit seen)
  expect seen == "abcdef"
}

test "after a fetch fails, it carries on from the last good page" {
  var cursor = Cursor.start(1), seen = ""
  Feed.script([:honest, :unavailable])
  expect read_into(edit cursor, edit seen) fails :unavailable(_)
  expect seen == "ab" and cursor.position == 2
  read_into(edit cursor, edit seen)
  expect seen == "abcde"
}

data DiskFull {}

test "a batch that couldn't be applied is given again" {
  var cursor = Cursor.start(1), seen = ""
  expect catch_up(edit cursor, (batch: Batch<Text>) => {
    if changes_in(batch) == "cd" { fail DiskFull {} }
  }) fails DiskFull {}

  read_into(edit cursor, edit seen)
  expect seen == "cde"
}

test "it gets past a rewind of any length, again and again" {
  var cursor = Cursor.start(1), seen = ""
  Feed.script([:honest, :rewind(2), :honest, :rewind(each(0..6))])
  read_into(edit cursor, edit seen)
  expect seen == "abcde"
}

fn empty_pages(tokens: [Str]) -> List<Page<Text>> {
  tokens.map(token => Page<Text> { entries: [], next_token: token, has_more: true })
}

test "a batch with no events is applied too, so that its token and floor can be saved" {
  var cursor = Cursor.start(1), saved = List<(Text?, Int)>()
  pages: List<Page<Text>> = [
    Page { entries: [], next_token: "x", has_more: true, floor: 5 },
    Page { entries: [], next_token: "y", has_more: false },
  ]

  with Feed = ScriptedFeed<Text> { pages } {
    catch_up(
      edit cursor,
      (batch: Batch<Text>) => saved.push((batch.cursor.token, batch.cursor.floor)),
    )
  }

  expect saved == [("x", 5), ("y", 5)]
}

test "a last page with nothing new still moves the token and the floor" {
  var cursor = Cursor.start(5), seen = ""
  last = Page<Text> { entries: [], next_token: "end", has_more: false, floor: 5 }
  with Feed = ScriptedFeed<Text> { pages: [last] } { read_into(edit cursor, edit seen) }
  expect cursor == Cursor.start(5).with_token("end").with_floor(5)
}

test "tokens that go around in a circle don't keep it reading forever" {
  var cursor = Cursor.start(1), seen = ""
  with Feed = ScriptedFeed<Text> { pages: empty_pages(["x", "y", "z", "x", "y"]) } {
    expect read_into(edit cursor, edit seen) fails Stalled { token: "x" }
    expect Feed.asked == [none, "x", "y", "z"]
  }
}

// What a page may hold: nothing, an entry from before the cursor, or one that's new.
type Holding = nothing | stale | news
data Shape { token: Text, holding: Holding, has_more: Bool }

// Whether this page leads where an earlier one did, with no new entry on either or between them.
fn closes_circle(shapes: [Shape], at: Size) -> Bool {
  for earlier, shape in shapes[..at] {
    is_quiet = shapes[earlier..at + 1].all(between => between.holding != :news)
    if is_quiet and shape.token == shapes[at].token { return true }
  }

  false
}

// Returns how `catch_up` should end, and after how many pages.
fn expected_ending(shapes: [Shape]) -> (Text, Int) {
  for at, shape in shapes {
    if not shape.has_more { return ("caught up", at + 1) }
    if closes_circle(shapes, at) { return ("stalled at {shape.token}", at + 1) }
  }

  ("unavailable", shapes.size)
}

fn page_like(shape: Shape, new_number: Size) -> Page<Text> {
  entries: List<Entry<Text>> = match shape.holding {
    :nothing => []
    :stale => [Entry { sequence: 0, change: "stale" }]
    :news => [Entry { sequence: new_number, change: "new" }]
  }

  Page { entries, next_token: shape.token, has_more: shape.has_more }
}

fn expect_ending(shapes: [Shape]) {
  var cursor = Cursor.start(1), applied = List<Text?>(), ending = "caught up"
  pages = List.filled_by(shapes.size, at => page_like(shapes[at], at + 1))
  with Feed = ScriptedFeed<Text> { pages } {
    catch_up(edit cursor, (batch: Batch<Text>) => applied.push(batch.cursor.token)) catch e {
      ending = if e is Stalled { token: some(token) } {
        "stalled at {token}"
      } else {
        "unavailable"
      }
    }
  }

  expect (ending, applied.size) == expected_ending(shapes)
  expect applied == shapes[..applied.size].map(shape => some(shape.token))
  expect cursor.token == shapes[applied.size - 1].token
}

test "it stops or stalls just where it should, on every run of four pages" {
  var shapes = List<Shape>()
  for token in ["x", "y"] {
    for holding in Holding.all {
      for has_more in [true, false] { shapes.push(Shape { token, holding, has_more }) }
    }
  }

  for one in shapes {
    for two in shapes {
      for three in shapes {
        for four in shapes { expect_ending([one, two, three, four]) }
      }
    }
  }
}

test "a long stretch of empty pages with fresh tokens is followed to its end" {
  var shapes =
    List.filled_by(2_000, at => Shape { token: "{at}", holding: :nothing, has_more: true })
  shapes.push(Shape { token: "end", holding: :news, has_more: false })
  expect_ending(shapes)
}

data Unexcused {}

// Reads as a program does that can live with compaction, but stops at a gap.
fn read_strictly(edit cursor: Cursor, edit missing: List<Event<Text>>) {
  catch_up(edit cursor, (batch: Batch<Text>) => {
    missing.append(batch.events.filter(event => event is :gap(_) | :compacted(_)))
    if batch.events.any(event => event is :gap(_)) { fail Unexcused {} }
  })
}

test "a gap that was refused isn't excused by a floor that comes before the next try" {
  var cursor = Cursor.start(1), missing = List<Event<Text>>()
  Feed.script([:honest, :skip(2)])
  expect read_strictly(edit cursor, edit missing) fails Unexcused {}

  Feed.announce_floor(5)
  Feed.script([:rewind(2), :skip(2)])
  expect read_strictly(edit cursor, edit missing) fails Unexcused {}
  expect missing
    == [:gap(Gap { first: 3, last: 4 }), :gap(Gap { first: 3, last: 4, late_floor: 5 })]
}
