// The examples in README.md, which users copy. Change the two together.
import change_feed { Batch, Cursor, FakeFeed, Feed, ScriptedFeed, catch_up, catch_up_at_most }
import ./helpers { last_page }

// Save this as one record, so that the balance and the cursor can't get out of step.
data Ledger { balance: Int = 0, cursor: Cursor = Cursor.start(1) }

data Incomplete { first: Int, last: Int }

fn Ledger.update(edit self) {
  catch_up(edit @cursor, (batch: Batch<Int>) => {
    var total = 0
    for event in batch.events {
      match event {
        :entry(entry) => total += entry.change
        :gap(gap) => fail Incomplete { first: gap.first, last: gap.last }
        :compacted(range) => fail Incomplete { first: range.first, last: range.last }
        :shortfall(range) => fail Incomplete { first: range.first, last: range.last }
        :waiting(hole) => Log.line("waiting for {hole.first} to {hole.last}")
        :warning(warning) => Log.line("the producer misbehaved: {warning}")
      }
    }

    @balance += total  // This comes last, since a batch that fails is given again.
  })
}

with Feed = FakeFeed<Int>.new([10, 20, 30, 40, 50], page_size: 2)

test "nothing is counted twice" {
  Feed.script([:repeat(1), :rewind(2)])  // One fault for each fetch.
  var ledger = Ledger {}
  ledger.update()
  expect ledger.balance == 150
}

test "a false compaction stops the ledger" {
  Feed.script([:honest, :compact_falsely(2)])
  var ledger = Ledger {}
  expect ledger.update() fails Incomplete { first: 3, last: 4 }
  expect ledger.balance == 30
}

test "a late entry is waited for" {
  var ledger = Ledger { cursor: Cursor.start(1).with_patience(2) }
  Feed.hide(3)
  ledger.update()  // This succeeds, and logs "waiting for 3 to 3".
  expect ledger.balance == 30

  Feed.show(3)
  ledger.update()
  expect ledger.balance == 150
}

test "a page that skipped an entry can be asked for again, and nothing is lost" {
  Feed.script([:repeat(1), :skip(1)])
  var ledger = Ledger {}
  expect ledger.update() fails Incomplete { first: 3, last: 3 }
  ledger.update()
  expect ledger.balance == 150
}

test "a false compaction of the newest entries stops the ledger" {
  Feed.script([:honest, :compact_falsely(3)])
  var ledger = Ledger {}
  expect ledger.update() fails Incomplete { first: 3, last: 5 }
  expect ledger.balance == 30
}

test "an announced compaction of the newest entries stops the ledger" {
  Feed.announce_floor(6)
  Feed.script([:honest, :unavailable])
  var ledger = Ledger {}
  expect ledger.update() fails :unavailable(_)
  Feed.compact()
  expect ledger.update() fails Incomplete { first: 3, last: 5 }
  expect ledger.balance == 30
}

test "a shortfall goes on stopping the ledger, though the page no longer has its floor" {
  var ledger = Ledger {}
  with Feed = ScriptedFeed<Int> { pages: [last_page([1, 2], floor: 5), last_page([1, 2])] } {
    for _ in 0..2 {
      expect ledger.update() fails Incomplete { first: 3, last: 4 }
    }
  }
}

data Index {
  documents: List<Int> = [],
  needs_rebuild: Bool = false,
  cursor: Cursor = Cursor.start(1),
}

// Returns whether there's more to write.
fn Index.update(edit self, max_writes: Int) -> Bool {
  catch_up_at_most(edit @cursor, max_writes, (batch: Batch<Int>) => {
    for event in batch.events {
      match event {
        :entry(entry) => @documents.push(entry.change)
        :gap(_) | :compacted(_) | :shortfall(_) => @needs_rebuild = true
        :waiting(_) | :warning(_) => {}
      }
    }
  })
}

test "a backlog is written three entries at a time" {  // With the fake producer below.
  var index = Index {}
  expect index.update(3) and index.documents == [10, 20, 30]
  expect not index.update(3) and index.documents == [10, 20, 30, 40, 50]
}
