# change_feed

A Stet package that reads a producer's paged change feed, checks its promises, and hands you the
entries in order, each once. When numbers are missing, it tells you the exact range, and whether
that's announced compaction or a real gap. It can wait for an entry that's only late, and it comes
with fake producers that misbehave on request.

Add it with `stet add PATH/TO/THIS/FOLDER acme/change_feed`. It needs no grants.

## Reading a feed

```stet
import acme/change_feed { Batch, Cursor, catch_up }

// Save this as one record, so that the balance and the cursor can't get out of step.
data Ledger { balance: Int = 0, cursor: Cursor = Cursor.start(1) }

data Incomplete { first: Int, last: Int }

fn Ledger.update(edit self) {
  catch_up(edit @cursor, (batch: Batch<Int>) => {
    var total = 0
    for event in batch.events {
      match event {
        :entry(entry) => total += entry.change
        :gap(gap) => fail Incomplete { first: gap.first, last: gap.last }
        :compacted(range) => fail Incomplete { first: range.first, last: range.last }
        :shortfall(range) => fail Incomplete { first: range.first, last: range.last }
        :waiting(hole) => Log.line("waiting for {hole.first} to {hole.last}")
        :warning(warning) => Log.line("the producer misbehaved: {warning}")
      }
    }

    @balance += total  // This comes last, since a batch that fails is given again.
  })
}
```

Your program provides the port `Feed<Change>`, where `Change` is your own type for what an entry
holds. Its one operation, `fetch(token)`, asks the producer for a `Page`: the entries, the token for
the next page, whether there's more, and the compaction floor. The host, the wire format, the time
limit and any retries are yours to choose. The producer has to number its entries consecutively.

| Call | What it does |
|-|-|
| `catch_up(edit cursor, apply)` | Reads until the producer has no more, or a batch waits. The cursor moves after each batch that `apply` accepts. Fails with `apply`'s failure, a `FetchError`, or `Stalled` if the pages go in circles. |
| `catch_up_at_most(edit cursor, limit, apply)` | Does the same, but stops once `limit` entries have been accepted. Returns whether there's more. |
| `read_page<Change>(cursor)` | Fetches and checks one page. Its `Batch` has the events and the next cursor. It can take a `limit` too. |
| `check_page(cursor, page)` | Checks a page that you fetched yourself. It can take a `limit` too. |
| `Cursor.start(first)` | Makes a cursor for a feed whose numbers begin at `first`. A cursor can be saved as JSON or bytes. |
| `cursor.with_token(token)` | Asks with another token. After `:token_rejected`, `none` starts over and redelivers nothing. |
| `cursor.with_floor(floor)` | Records a floor that you know was announced some other way. |
| `cursor.with_patience(n)` | Waits at a hole for `n` pages before calling it a gap. You can change it at any time. |
| `cursor.with_losses(batch)` | Makes the cursor to try again with, if you don't accept a batch. `catch_up` does this for you. |

| Event | What it means |
|-|-|
| `:entry` | The next entry. |
| `:compacted` | `first` to `last` are missing, and all are below a `floor` from an **earlier** page. |
| `:gap` | `first` to `last` are missing, with no such excuse. If the same page has a floor that covers them, it's in `late_floor`. |
| `:shortfall` | The feed ended without `first` to `last`, though a floor is above them. `is_compaction` says whether an earlier page announced that in time, and otherwise it's a gap. The floor may be false, so the cursor stays: entries that turn up are delivered, and the rest are reported again. |
| `:waiting` | `first` to `last` are missing, but may only be late. It ends its batch, and comes only if the cursor has a patience. |
| `:warning` | The page was `out_of_order`, had a number `repeated`, or was `rewound` to behind the cursor, and the reader sorted it or dropped the extras. |

A reader that was away for both an announcement and its compaction is told of a gap, since that looks
the same as a cover-up. If you trust your producer, treat a gap that has a `late_floor` as compaction.

Once a page has ended the feed below its own floor, each later read that reaches the feed's end
reports what's still missing below that floor, whether that page's batch was accepted, refused or
cut. A lower floor, or none, withdraws nothing. The cost is that after one false floor, the reports
go on until the feed gets that far or you make a new cursor. A read that waits at a hole hasn't
reached the end, so it reports only that hole.

If the feed loses its newest entries and doesn't raise its floor, it looks as if you've caught up.
You're told of the gap once a later entry comes.

A floor also comes too late if the feed has already ended below it, or if the hole was on a page that
waited or was cut, or in a batch that you didn't accept. The same goes if the feed has ended without
a number that such a page had, though you're told of that only once a later entry or a floor shows
it. The cursor remembers all this in `refused_floor`, and counts no page's floor until it has passed
those numbers.

To get each entry once across crashes, save `batch.cursor` in the same write as the batch's effects.
If your `apply` can fail, save your cursor after `catch_up` fails too. Otherwise the next run knows
nothing of what that batch showed: a later floor may excuse its losses, and its shortfall may go quiet.

## Waiting for a late entry

A producer that commits out of order may show 1, 2 and 4 a moment before 3. A cursor's patience is 0
unless you set it, so that's a gap, and 3 is never delivered. With a patience of N, a hole is a gap
only once N earlier pages have each had a number above its first. Compaction, and a gap that has a
`late_floor`, are still reported at once.

Until then, the batch ends with `:waiting` and says that there's no more, so `catch_up` succeeds.
The cursor stops just before the hole, and the next read asks for the same page. What comes again
for that reason is dropped with no warning. The package never sleeps, so you choose when to read
again. Here's the ledger above, with the fake producer below:

```stet
test "a late entry is waited for" {
  var ledger = Ledger { cursor: Cursor.start(1).with_patience(2) }
  Feed.hide(3)
  ledger.update()  // This succeeds, and logs "waiting for 3 to 3".
  expect ledger.balance == 30

  Feed.show(3)
  ledger.update()
  expect ledger.balance == 150
}
```

Accept a batch that waits, and save its cursor like any other, since only accepted pages count. The
cursor holds the patience and the wait, which takes one number for each page counted, N at most. A
page that moves the position, and neither waits nor is cut, wipes the count.

Waiting has limits:

- **You don't get every entry that's sent.** Those behind a hole aren't kept, but fetched again, so
  one that has vanished by then is missing like any other.
- **It can't help once the token itself has passed the hole.** If one page ends at 2 with a token
  that resumes at 4, asking with that token never brings 3, and it's a gap when the wait is over.
- No page's floor counts until the cursor has passed every hole on a page that waited, so an honest
  compaction that's announced in that time may be called a gap.

## Stopping after a set number of entries

`catch_up_at_most` takes any Int as its limit. It succeeds as soon as `apply` has accepted that many
entries, and fetches no further page. Short of that, it ends as `catch_up` does. It returns whether
its last batch said there's more, so you know whether to run again soon. A batch that waits says that
there isn't. The limit is for that one call, and isn't saved with the cursor.

At 0 or less, it fetches nothing, leaves the cursor as it was, and returns true. So you can pass
what's left of a budget as it is. For no limit, call `catch_up`.

`read_page` and `check_page` take a `Limit`, which is an Int from 1 up, and any other number panics.
Give them a budget by `Limit.of(left) else return`, or leave the argument out for no limit. No call
takes an optional limit, since `Limit.of(0)` is `none`.

```stet
import acme/change_feed { Batch, Cursor, catch_up_at_most }

data Index {
  documents: List<Int> = [],
  needs_rebuild: Bool = false,
  cursor: Cursor = Cursor.start(1),
}

// Returns whether there's more to write.
fn Index.update(edit self, max_writes: Int) -> Bool {
  catch_up_at_most(edit @cursor, max_writes, (batch: Batch<Int>) => {
    for event in batch.events {
      match event {
        :entry(entry) => @documents.push(entry.change)
        :gap(_) | :compacted(_) | :shortfall(_) => @needs_rebuild = true
        :waiting(_) | :warning(_) => {}
      }
    }
  })
}

test "a backlog is written three entries at a time" {  // With the fake producer below.
  var index = Index {}
  expect index.update(3) and index.documents == [10, 20, 30]
  expect not index.update(3) and index.documents == [10, 20, 30, 40, 50]
}
```

The limit is exact. If a page has a number above the last entry allowed, it's **cut**: its batch has
the page's warnings, ends at that entry, and says there's more. The cursor stops there, and the next
read of any kind asks for the same page. What comes again for that reason is dropped with no warning.
A cut keeps a wait's count and doesn't add to it, so holes that were seen together are given up
together.

A cut has costs:

- **You don't get every entry that's sent.** Those past the cut aren't kept, but fetched again, so
  one that has vanished by then is missing like any other.
- Each call fetches and checks the whole page again, so a limit far below the page size is slow.
- What a cut page lacks past the cut is missing already, though it isn't reported yet. So that page's
  floor doesn't count if it would excuse any of that, and no later one counts until the cursor has
  passed it all. An honest compaction in that time may be called a gap.

## Testing with a bad producer

```stet
import acme/change_feed { FakeFeed, Feed }

with Feed = FakeFeed<Int>.new([10, 20, 30, 40, 50], page_size: 2)

test "nothing is counted twice" {
  Feed.script([:repeat(1), :rewind(2)])  // One fault for each fetch.
  var ledger = Ledger {}
  ledger.update()
  expect ledger.balance == 150
}

test "a false compaction stops the ledger" {
  Feed.script([:honest, :compact_falsely(2)])
  var ledger = Ledger {}
  expect ledger.update() fails Incomplete { first: 3, last: 4 }
  expect ledger.balance == 30
}
```

`FakeFeed`'s faults are `:repeat(n)`, `:skip(n)`, `:rewind(n)`, `:compact_falsely(n)`, `:reverse`,
`:reject_token` and `:unavailable`. Its `append`, `announce_floor` and `compact` do what an honest
producer would. `hide(number)` leaves an entry out of the pages until `show(number)`. To write out
every page yourself, use `ScriptedFeed { pages }`.

## The demo

demo/main.stet has a `Feed` over HTTP, and keeps a stock count with its cursor in stock.json. The
pages in demo/pages have a compaction, a repeated entry and a false compaction. If its token is
rejected, it says that it's starting over, and reads from the oldest changes. Those that it has had
are dropped, with a `rewound` warning. A second rejection in the same run stops it.

```sh
stet build demo/main.stet -o tmp/demo
timeout 10 python3 -m http.server 8000 --bind 127.0.0.1 --directory demo/pages 2>/dev/null &
sleep 1; cd tmp; ./demo; ./demo   # The second run resumes, and has nothing new.
```

## What's proved

**Of `check_page`,** whatever the pages contain and whatever your patience or limit (check.stet
and proved.stet):

- The numbers in the batches that you accept strictly increase across pages and resumes, so none
  comes twice, and none is from before your first cursor. A saved cursor reads back as it was.
- Each number that the cursor passes is in exactly one entry, gap or compaction, in order.
- If the feed ends short of that page's floor, or the cursor's `floor` or `shortfall_floor`, exactly
  the numbers in between are reported as a shortfall, unless the page is cut or waits.
- Once a page has ended the feed below its own floor, each later batch that says there's no more has
  a shortfall with all that's still missing below that floor, or else waits at the first of those
  numbers. That holds if the page was cut, or if you refused it and went on from `with_losses`.
- Each number on a page that's ahead of the cursor is delivered, with an entry that the page had,
  unless it's behind a hole that the batch waits at, or past a cut. No number on the page is called
  missing.
- A batch has no more entries than its limit. If it has that many and the page has a higher number,
  the page is cut: the batch ends at its last entry and says there's more, and its cursor is at that
  entry, with the token that fetched the page and the same count of waits.
- If a page stays the same until you've moved on to the next, you get just its numbers that were
  ahead of the cursor, with any limits or none.
- A cut page's floor counts, unless the cursor is still short of its `refused_floor`, or that floor
  would excuse a number that the page itself lacks past the cut.
- A batch that waits ends with the hole's exact range, and says that there's no more. Its cursor is
  just before the hole, with the token that fetched the page.
- With patience N, you accept at most N waits at one position. A hole with no late floor is never
  called a gap until N earlier pages that you accepted have had a number above its first.
- A missing range is compaction exactly when all of it is below the cursor's floor from before that
  page. A gap has a `late_floor` exactly when all of it is below that page's own floor.
- A number is called compacted only if you vouched for a floor above it by `with_floor`, or an
  earlier page gave such a floor before any page had shown it missing. A page shows that by skipping
  the number, or by ending the feed without it though an earlier page had it or the page's own floor
  is above it.
- That holds even if any of those pages waited or was cut. It also holds if you didn't accept their
  batches, as long as you went on from `with_losses`.
- A range that's wholly below an earlier page's floor is never called a gap, as long as you've
  accepted every batch and set no patience or limit, and the feed has never ended short of a floor.

**Of `read_page` and `catch_up`,** with a limit or without, whatever each fetch answers, and whenever
`apply` fails (change_feed.stet and proved.stet):

- `read_page` fetches once, with the cursor's token, and returns what `check_page` makes of the
  page. It refuses no page, and any other answer becomes the `FetchError` of that name.
- `catch_up` gives each page's batch to `apply` once, even if it has no events, and reads the next
  page with that batch's cursor. The numbers that `apply` gets strictly increase.
- Whether it succeeds or fails, it leaves your cursor as that of the last batch that `apply`
  accepted, or as it was if there's none, plus the losses of a batch that `apply` failed on. Each
  number that it has passed was in an accepted batch.
- With a limit, each page is read with what the earlier ones have left of it, and `apply` never gets
  a batch with more entries than that. No page is fetched once nothing is left.
- With a limit of 0 or less, `catch_up_at_most` reads no page, gives `apply` nothing, leaves your
  cursor as it was, and returns true.
- Otherwise it succeeds exactly when `apply` has accepted a batch that says there's no more, or that
  uses up the limit. `catch_up_at_most` then returns whether that batch said there's more.

The package's own code, apart from the fakes, is also proved never to panic. Yours panics if it gives
`read_page` or `check_page` a limit below 1, or makes an `Entry` with a negative number, so check
those first.

**Where the proofs stop.** They're checked for changes of type Int, and the code never looks inside
a change. They're about one call of `catch_up`, so saving the cursor along with a batch's effects is
up to you, as is what your `Feed` makes of the producer's answer. `catch_up` isn't proved to end, and
doesn't if the producer always has more, with new entries or fresh tokens.

A floor is judged by the order of the pages, and not by when the producer really lost an entry. So
if the feed loses its newest entries and raises its floor afterward, that may be called compaction,
unless one page had those entries and another has ended the feed without them.

**Only tested:**

- The warnings, including which are left out after a wait or a cut, and which of two entries with
  one number is delivered, against a model.
- That a whole feed that doesn't change comes to the same entries, gaps, waits and cursor in limited
  calls as with no limit, and that a page that isn't cut has the very batch that it would with no
  limit.
- When `catch_up` fails with `Stalled`, against a model, and that it passes on the very failure that
  it got from a fetch or from `apply`.
- That a cursor saved by an earlier version still reads.
- That a program that passes an optional limit doesn't compile.
- That a refused page comes to the same batch when it's sent again, if there's no limit. With one,
  a cut page's floor that would have counted the first time may not count the second.
- The fakes (`FakeFeed` against a model), the examples above, the demo, and adding the package to a
  program.

**Checked at run time:** a saved cursor is refused as it's read if it's malformed, lacks its
position or floor, or has a number out of range. One that's been changed to another valid cursor
isn't noticed.
