// A program often reads its feed in a task, so its tests need fakes that tasks can share.
import change_feed { Batch, Cursor, Entry, FakeFeed, Feed, Page, ScriptedFeed, catch_up }
import tasks

// Waits after each batch, so that other tasks get a turn between its fetches.
fn read_all() -> List<Int> {
  var cursor = Cursor.start(1), changes = List<Int>()
  catch_up(edit cursor, (batch: Batch<Int>) => {
    for event in batch.events {
      if event is :entry(entry) { changes.push(entry.change) }
    }

    _ = tasks.sleep(1ms)
  })

  changes
}

test "readers that share a feed each get every entry once, whichever gets the faults"
    with Feed = FakeFeed<Int>.new([10, 20, 30, 40, 50]) {
  Feed.script([:repeat(1), :reverse, :honest, :rewind(2), :repeat(2), :rewind(1)])
  for changes in tasks.map_index(3, _ => read_all()) { expect changes == [10, 20, 30, 40, 50] }
}

test "a scripted feed can be read in a task" {
  page = Page<Int> { entries: [Entry { sequence: 1, change: 10 }], next_token: "", has_more: false }
  with Feed = ScriptedFeed<Int> { pages: [page] } {
    expect tasks.isolated(() => read_all()) == [10]
    expect Feed.asked == [none]
  }
}
