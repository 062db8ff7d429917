import change_feed { FakeFeed, Fault }
import system { FakeDisk, FakeStdout }

with Console = FakeStdout.new(), Fs, Disk, FileInfo, FileControl = FakeDisk.new()

fn bolts(quantities: [Int]) -> FakeFeed<Count> {
  FakeFeed.new(quantities.map(quantity => Count { item: "bolts", quantity }))
}

test "a second run carries on from the saved cursor, and a rewind brings back no old count"
    with Feed = bolts([9, 8, 7]) {
  Feed.script([:honest, :unavailable, :rewind(2), :unavailable])
  for _ in 0..2 {
    expect update_stock() fails
    expect Stock.load().quantities["bolts"] == 8
  }

  update_stock()
  expect Stock.load().quantities["bolts"] == 7 and not Stock.load().needs_recount
}

test "a false compaction is reported as a loss" with Feed = bolts([9, 8, 7, 6]) {
  Feed.script([:honest, :compact_falsely(1)])
  update_stock()
  expect Console.out.utf8_lossy().lines()[0] == "changes 3 to 3 were lost"
  expect Stock.load().needs_recount
}

test "an announced compaction is reported as one" with Feed = bolts([9, 8, 7, 6]) {
  Feed.announce_floor(4)
  Feed.script([:honest, :skip(1)])
  update_stock()
  expect Console.out.utf8_lossy().lines()[0] == "changes 3 to 3 were compacted, as announced"
  expect Stock.load().needs_recount
}

test "a loss of the newest changes calls for a recount" with Feed = bolts([9, 8, 7, 6]) {
  Feed.script([:honest, :compact_falsely(2)])
  update_stock()
  expect Console.out.utf8_lossy().lines()[0] == "the feed ended without changes 3 to 4"
  expect Stock.load().needs_recount
}

test "a saved cursor that has a patience waits for a late change" with Feed = bolts([9, 8, 7]) {
  io.save(stock_file, json.encode(Stock {
    ..Stock.load(),
    cursor: Cursor.start(1).with_patience(1),
  }))

  Feed.hide(2)
  update_stock()
  expect Console.out.utf8_lossy().lines()[0] == "changes 2 to 2 haven't come yet"
  Feed.show(2)
  update_stock()
  expect Stock.load().quantities["bolts"] == 7 and not Stock.load().needs_recount
}

// Saves a stock of 12 nuts, with this cursor and a token that the producer will reject.
fn save_nuts(cursor: Cursor) {
  io.save(stock_file, json.encode(Stock {
    cursor: cursor.with_token("expired"),
    quantities: Map.of_pairs([("nuts", 12)]),
    needs_recount: false,
  }))
}

// Saves the stock as of change 9, and returns a feed that has that change and the next.
fn nuts_from_9() -> FakeFeed<Count> {
  save_nuts(Cursor.start(10))
  var feed = FakeFeed.new([12, 3].map(quantity => Count { item: "nuts", quantity }), first: 9)
  feed.announce_floor(9)
  feed
}

test "a run whose token is rejected starts over, and succeeds" with Feed = nuts_from_9() {
  update_stock()
  lines = Console.out.utf8_lossy().lines()
  expect lines[0].contains("starting over") and lines.last() == `up to change 10: Map { "nuts": 3 }`
  expect Stock.load().cursor.position == 10 and not Stock.load().needs_recount
}

test "a run that starts over past a compaction that it never heard of calls for a recount"
    with Feed = FakeFeed.new([Count { item: "nuts", quantity: 1 }], first: 20) {
  save_nuts(Cursor.start(10).with_floor(9))
  Feed.announce_floor(20)
  update_stock()
  expect Console.out.utf8_lossy().lines() == [
    "the token has expired, so we're starting over from the oldest changes",
    "changes 10 to 19 were lost",
    `up to change 20: Map { "nuts": 1 }`,
    "some changes never came, so the stock needs a recount",
  ]
}

test "a second rejection stops the run, once it has saved what it read" with Feed = nuts_from_9() {
  Feed.append(Count { item: "nuts", quantity: 1 })
  Feed.script([:honest, :honest, :reject_token])
  expect update_stock() fails FetchError.token_rejected
  expect Stock.load().cursor.position == 10 and Stock.load().quantities["nuts"] == 3
}

test "a run survives one rejection at any fetch, and stops at a second with nothing lost"
    with Feed = bolts([9, 8, 7, 6, 5]) {
  first = each(0..3)
  second = each<Int?>(none, 0, 1, 2)
  Feed.script(List.filled(first, Fault.honest) + [:reject_token])
  if second is some(honest) {
    Feed.script(List.filled(honest, Fault.honest) + [:reject_token])
    expect update_stock() fails FetchError.token_rejected

    // The pages that came again took neither the cursor nor the count back.
    position = 2 * max(first, honest)
    expect Stock.load().cursor.position == position
    if position > 0 { expect Stock.load().quantities["bolts"] == 10 - position }
  }

  update_stock()
  expect Console.out.utf8_lossy().count("starting over") == 1
  expect Stock.load().quantities["bolts"] == 5 and not Stock.load().needs_recount
}

test "the warehouse's answers become pages and failures" {
  page = `{"changes":[{"number":4,"count":{"item":"nuts","quantity":2}}],"next":"b","more":true,"floor":3}`
  var http = web.FakeHttp { replies: [web.reply(200, page), web.reply(404), web.reply(500)] }
  api = web.Client { site: web.site("https://warehouse.example") }
  with Http = edit http, Feed = Warehouse { api } {
    entries: List<Entry<Count>> = [
      Entry { sequence: 4, change: Count { item: "nuts", quantity: 2 } },
    ]
    expect Feed<Count>.fetch(none)
      == :page(Page { entries, next_token: "b", has_more: true, floor: 3 })
    expect Feed<Count>.fetch("b") == :token_rejected
    expect Feed<Count>.fetch("b") is :unavailable(_)
  }
}
