# change_feed

A Stet package that reads a producer's paged change feed, checks its promises, and hands you the
entries in order, each once. When numbers are missing, it tells you the exact range, and whether
that's announced compaction or a real gap. It comes with fake producers that misbehave on request.

Add it with `stet add PATH/TO/THIS/FOLDER acme/change_feed`. It needs no grants.

## Reading a feed

```stet
import acme/change_feed { Batch, Cursor, catch_up }

// Save this as one record, so that the balance and the cursor can't get out of step.
data Ledger { balance: Int = 0, cursor: Cursor = Cursor.start(1) }

data Incomplete { first: Int, last: Int }

fn Ledger.update(edit self) {
  catch_up(edit @cursor, (batch: Batch<Int>) => {
    var total = 0
    for event in batch.events {
      match event {
        :entry(entry) => total += entry.change
        :gap(gap) => fail Incomplete { first: gap.first, last: gap.last }
        :compacted(range) => fail Incomplete { first: range.first, last: range.last }
        :warning(warning) => Log.line("the producer misbehaved: {warning}")
      }
    }

    @balance += total  // This comes last, since a batch that fails is given again.
  })
}
```

Your program provides the port `Feed<Change>`, where `Change` is your own type for what an entry
holds. Its one operation, `fetch(token)`, asks the producer for a `Page`: the entries, the token for
the next page, whether there's more, and the compaction floor. The host, the wire format, the time
limit and any retries are yours to choose. The producer has to number its entries consecutively.

| Call | What it does |
|-|-|
| `catch_up(edit cursor, apply)` | Reads until the producer has no more. The cursor moves after each batch that `apply` accepts. Fails with `apply`'s failure, a `FetchError`, or `Stalled` if the pages go in circles. |
| `read_page<Change>(cursor)` | Fetches and checks one page. Its `Batch` has the events and the next cursor. |
| `check_page(cursor, page)` | Checks a page that you fetched yourself. |
| `Cursor.start(first)` | Makes a cursor for a feed whose numbers begin at `first`. A cursor can be saved as JSON or bytes. |
| `cursor.with_token(token)` | Asks with another token. After `:token_rejected`, `none` starts over and redelivers nothing. |
| `cursor.with_floor(floor)` | Records a floor that you know was announced some other way. |

| Event | What it means |
|-|-|
| `:entry` | The next entry. |
| `:compacted` | `first` to `last` are missing, and all are below a `floor` from an **earlier** page. |
| `:gap` | `first` to `last` are missing, with no such excuse. If a floor that covers them came only on the same page, it's in `late_floor`. |
| `:warning` | The page was `out_of_order`, had a number `repeated`, or was `rewound` to behind the cursor, and the reader sorted it or dropped the extras. Or the feed ended below its floor (`floor_past_end`), so its newest entries may be gone. |

A reader that was away for both an announcement and its compaction is told of a gap, since that looks
the same as a cover-up. If you trust your producer, treat a gap that has a `late_floor` as compaction.

To get each entry once across crashes, save `batch.cursor` in the same write as the batch's effects.

## Testing with a bad producer

```stet
import acme/change_feed { FakeFeed, Feed }

with Feed = FakeFeed<Int>.new([10, 20, 30, 40, 50], page_size: 2)

test "nothing is counted twice" {
  Feed.script([:repeat(1), :rewind(2)])  // One fault for each fetch.
  var ledger = Ledger {}
  ledger.update()
  expect ledger.balance == 150
}

test "a false compaction stops the ledger" {
  Feed.script([:honest, :compact_falsely(2)])
  var ledger = Ledger {}
  expect ledger.update() fails Incomplete { first: 3, last: 4 }
  expect ledger.balance == 30
}
```

`FakeFeed`'s faults are `:repeat(n)`, `:skip(n)`, `:rewind(n)`, `:compact_falsely(n)`, `:reverse`,
`:reject_token` and `:unavailable`. Its `append`, `announce_floor` and `compact` do what an honest
producer would. To write out every page yourself, use `ScriptedFeed { pages }`.

## The demo

demo/main.stet has a `Feed` over HTTP, and keeps a stock count with its cursor in stock.json. The
pages in demo/pages have a compaction, a repeated entry and a false compaction.

```sh
stet build demo/main.stet -o tmp/demo
timeout 10 python3 -m http.server 8000 --bind 127.0.0.1 --directory demo/pages 2>/dev/null &
sleep 1; cd tmp; ./demo; ./demo   # The second run resumes, and has nothing new.
```

## What's proved

These hold of `check_page`, whatever the pages contain (check.stet and proved.stet). The proofs are
checked for changes of type Int, and the code never looks inside a change.

- Delivered numbers strictly increase across pages and resumes, so none is delivered twice, and none
  is from before the cursor that you started with. A saved cursor reads back as it was.
- Each number that the cursor passes is in exactly one entry, gap or compaction, in order.
- Each number on a page that's ahead of the cursor is delivered, with an entry that the page had. No
  number on the page is called missing.
- A missing range is compaction exactly when all of it is below the cursor's floor from before that
  page. Unless you call `with_floor`, that floor came from an earlier page.

The package's own code is also proved never to panic.

Only tested: the warnings and `late_floor` (against a model), which of two entries with one number is
delivered, the fetching in `read_page` and `catch_up` (with failures and restarts), and the fakes.
