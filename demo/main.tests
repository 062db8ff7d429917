import change_feed { FakeFeed }
import system { FakeDisk, FakeStdout }

with Console = FakeStdout.new(), Fs, Disk, FileInfo, FileControl = FakeDisk.new()

fn bolts(quantities: [Int]) -> FakeFeed<Count> {
  FakeFeed.new(quantities.map(quantity => Count { item: "bolts", quantity }))
}

test "a second run carries on from the saved cursor, and a rewind brings back no old count"
    with Feed = bolts([9, 8, 7]) {
  Feed.script([:honest, :unavailable, :rewind(2), :unavailable])
  for _ in 0..2 {
    expect update_stock() fails
    expect Stock.load().quantities["bolts"] == 8
  }

  update_stock()
  expect Stock.load().quantities["bolts"] == 7 and not Stock.load().needs_recount
}

test "a false compaction is reported as a loss" with Feed = bolts([9, 8, 7, 6]) {
  Feed.script([:honest, :compact_falsely(1)])
  update_stock()
  expect Console.out.utf8_lossy().lines()[0] == "changes 3 to 3 were lost"
  expect Stock.load().needs_recount
}

test "an announced compaction is reported as one" with Feed = bolts([9, 8, 7, 6]) {
  Feed.announce_floor(4)
  Feed.script([:honest, :skip(1)])
  update_stock()
  expect Console.out.utf8_lossy().lines()[0] == "changes 3 to 3 were compacted, as announced"
  expect Stock.load().needs_recount
}

test "a loss of the newest changes calls for a recount" with Feed = bolts([9, 8, 7, 6]) {
  Feed.script([:honest, :compact_falsely(2)])
  update_stock()
  expect Console.out.utf8_lossy().lines()[0] == "the feed ended without changes 3 to 4"
  expect Stock.load().needs_recount
}

test "a saved cursor that has a patience waits for a late change" with Feed = bolts([9, 8, 7]) {
  io.save(stock_file, json.encode(Stock {
    ..Stock.load(),
    cursor: Cursor.start(1).with_patience(1),
  }))

  Feed.hide(2)
  update_stock()
  expect Console.out.utf8_lossy().lines()[0] == "changes 2 to 2 haven't come yet"
  Feed.show(2)
  update_stock()
  expect Stock.load().quantities["bolts"] == 7 and not Stock.load().needs_recount
}

test "the warehouse's answers become pages and failures" {
  page = `{"changes":[{"number":4,"count":{"item":"nuts","quantity":2}}],"next":"b","more":true,"floor":3}`
  var http = web.FakeHttp { replies: [web.reply(200, page), web.reply(404), web.reply(500)] }
  api = web.Client { site: web.site("https://warehouse.example") }
  with Http = edit http, Feed = Warehouse { api } {
    entries: List<Entry<Count>> = [
      Entry { sequence: 4, change: Count { item: "nuts", quantity: 2 } },
    ]
    expect Feed<Count>.fetch(none)
      == :page(Page { entries, next_token: "b", has_more: true, floor: 3 })
    expect Feed<Count>.fetch("b") == :token_rejected
    expect Feed<Count>.fetch("b") is :unavailable(_)
  }
}
