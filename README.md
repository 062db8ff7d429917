# change_feed

This is a Stet package for keeping something of yours, such as a ledger, a cache or a search index,
in step with another team's data. That team, the producer, publishes its changes as a feed of
numbered entries, which you fetch a page at a time.

The package checks each page, and hands you the entries in order, each once. When numbers are
missing, it tells you the exact range, and whether the producer had announced that it would remove
them. It can wait for an entry that's only late, and it comes with fake producers that misbehave on
request.

Add it with `stet add PATH/TO/THIS/FOLDER acme/change_feed`. It needs no grants.

## A whole example

This program keeps a balance in step with a bank's payments. To run it, make a project with
`stet new DIR tool empty`, add the package there, save this as src/main.stet, and use
`stet run src/main.stet`.

```stet
import acme/change_feed { Batch, Cursor, Entry, Feed, Page, catch_up }

// This is the producer. A real one would send a request in `fetch`.
type Bank { payments: List<Int> }

Bank is Feed<Int> {
  // Sends two payments at a time, numbered from 1. A token says how many have been sent.
  fn fetch(self, token: Str?) -> Feed.fetch<Int> {
    start = (token else "0").to_int() else return :token_rejected
    if start < 0 or start > @payments.size { return :token_rejected }

    end = min(start + 2, @payments.size)
    var entries = List<Entry<Int>>()
    for at in start..end { entries.push(Entry { sequence: at + 1, change: @payments[at] }) }
    :page(Page { entries, next_token: "{end}", has_more: end < @payments.size })
  }
}

// Save this as one record, so that the balance and the cursor can't get out of step.
data Ledger { balance: Int = 0, cursor: Cursor = Cursor.start(1) }

data Incomplete { first: Int, last: Int }

fn Ledger.update(edit self) {
  catch_up(edit @cursor, (batch: Batch<Int>) => {
    var total = 0
    for event in batch.events {
      match event {
        :entry(entry) => total += entry.change
        :gap(gap) => fail Incomplete { first: gap.first, last: gap.last }
        :compacted(range) => fail Incomplete { first: range.first, last: range.last }
        :shortfall(range) => fail Incomplete { first: range.first, last: range.last }
        :waiting(hole) => Log.line("waiting for {hole.first} to {hole.last}")
        :warning(warning) => Log.line("the producer misbehaved: {warning}")
      }
    }

    @balance += total  // This comes last, since a batch that fails is given again.
  })
}

fn main() {
  var ledger = Ledger {}
  with Feed = Bank { payments: [10, 20, 30] } { ledger.update() }
  Console.print("the balance is {ledger.balance} after payment {ledger.cursor.position}")

  // Later the bank has two more payments, and only those are added.
  with Feed = Bank { payments: [10, 20, 30, 40, 50] } { ledger.update() }
  Console.print("the balance is {ledger.balance} after payment {ledger.cursor.position}")
}
```

It prints:

```text
the balance is 60 after payment 3
the balance is 150 after payment 5
```

## Reading a feed

Your program provides the port `Feed<Change>`, where `Change` is your own type for what an entry
holds. Its one operation, `fetch(token)`, asks the producer for a `Page`. The host, the wire format,
the time limit and any retries are yours to choose. A page has some entries, which the producer has
to number consecutively. It also has the **token** that asks for the next page, and says whether
there's more. It may announce a **floor**, which means that the producer may remove, or **compact**,
the entries whose numbers are below it.

A **cursor** is your place in the feed. `catch_up` fetches the page at your cursor, makes a
**batch** of events from it, and gives that to your function, `apply`. If `apply` succeeds, you've
**accepted** the batch, and the cursor moves on. If it fails, you've **refused** the batch, and the
next call asks for the same page.

To get each entry once across crashes, save `batch.cursor` in the same write as the batch's effects.
If your `apply` can fail, save your cursor after `catch_up` fails too. Otherwise the next run knows
nothing of what that batch showed, so a later floor may excuse its losses, and its shortfall may not
be reported again.

| Call | What it does |
|-|-|
| `catch_up(edit cursor, apply)` | Reads until the producer has no more, or a batch waits. It fails with `apply`'s failure, with a `FetchError`, or with `Stalled` if the pages go in circles. |
| `catch_up_at_most(edit cursor, limit, apply)` | Does the same, but stops once `limit` entries have been accepted. It returns whether there's more. |
| `read_page<Change>(cursor)` | Fetches and checks one page. Its `Batch` has the events and the next cursor. |
| `check_page(cursor, page)` | Checks a page that you fetched yourself. |
| `Cursor.start(first)` | Makes a cursor for a feed whose numbers begin at `first`. A cursor can be saved as JSON or bytes. |
| `cursor.with_token(token)` | Asks with another token. After `:token_rejected`, pass `none` to start over, which delivers nothing twice. |
| `cursor.with_floor(floor)` | Records a floor that you know was announced some other way. |
| `cursor.with_patience(n)` | Waits at a hole for `n` pages before calling it a gap. You can change it at any time. |
| `cursor.with_losses(batch)` | Makes the cursor to try again with, if you refuse a batch. `catch_up` does this for you. |

| Event | What it means |
|-|-|
| `:entry` | This is the next entry. |
| `:compacted` | The entries from `first` to `last` are missing, and all are below a floor that came in time. |
| `:gap` | They're missing with no such excuse. If the same page has a floor above them all, that's the gap's `late_floor`. |
| `:shortfall` | The feed has ended without them, though a floor is above them. `is_compaction` says whether a floor that came in time is above them all. |
| `:waiting` | They're missing, but may only be late. This comes only if the cursor has a patience. |
| `:warning` | The page was `out_of_order`, had a number `repeated`, or was `rewound` to behind the cursor. The reader has sorted it, or dropped the extra entries. |

A floor comes in time, and so **counts**, only if it's on an earlier page than the one that first
shows the numbers missing. Otherwise a producer could cover up any loss by raising its floor. A
later page with a lower floor, or none, withdraws nothing.

A shortfall's floor may be false, so the cursor doesn't skip to it. Entries that turn up are
delivered, and each later read that reaches the feed's end reports the rest again. Once a later
entry comes, what's missing below it is treated like any other missing range.

## Waiting for a late entry

A producer that commits out of order may show 1, 2 and 4 a moment before 3. A cursor's patience is 0
unless you set it, so that hole is a gap, and 3 is never delivered. With a patience of N, a hole is
a gap only once you've accepted N earlier pages that each had a number above its first. Compaction,
and a gap that has a `late_floor`, are still reported at once.

Until then, the batch ends at the hole with `:waiting`, and says that there's no more, so `catch_up`
succeeds. Accept that batch, and save its cursor like any other. The cursor stops just before the
hole, and the next read asks for the same page. What comes again for that reason is dropped with no
warning. The package never sleeps, so you choose when to read again. Here's the ledger above, with
the fake producer below:

```stet
test "a late entry is waited for" {
  var ledger = Ledger { cursor: Cursor.start(1).with_patience(2) }
  Feed.hide(3)
  ledger.update()  // This succeeds, and logs "waiting for 3 to 3".
  expect ledger.balance == 30

  Feed.show(3)
  ledger.update()
  expect ledger.balance == 150
}
```

## Stopping after a set number of entries

`catch_up_at_most` succeeds as soon as `apply` has accepted `limit` entries, and fetches no further
page. Other events don't count. Short of that, it ends as `catch_up` does. It returns whether its
last batch said there's more, so you know whether to run again soon. The limit is for that one call,
and isn't saved with the cursor.

The limit can be any Int. At 0 or less, the call fetches nothing, leaves the cursor as it was, and
returns true, so you can pass what's left of a budget as it is. For no limit, call `catch_up`.

```stet
import acme/change_feed { catch_up_at_most }

data Index {
  documents: List<Int> = [],
  needs_rebuild: Bool = false,
  cursor: Cursor = Cursor.start(1),
}

// Returns whether there's more to write.
fn Index.update(edit self, max_writes: Int) -> Bool {
  catch_up_at_most(edit @cursor, max_writes, (batch: Batch<Int>) => {
    for event in batch.events {
      match event {
        :entry(entry) => @documents.push(entry.change)
        :gap(_) | :compacted(_) | :shortfall(_) => @needs_rebuild = true
        :waiting(_) | :warning(_) => {}
      }
    }
  })
}

test "a backlog is written three entries at a time" {  // With the fake producer below.
  var index = Index {}
  expect index.update(3) and index.documents == [10, 20, 30]
  expect not index.update(3) and index.documents == [10, 20, 30, 40, 50]
}
```

The limit is exact. If a page has a number above the last entry allowed, it's **cut**. Its batch has
the whole page's warnings, ends at that entry, and says there's more. The cursor stops there, and
the next read of any kind asks for the same page, just as it does after a wait.

`read_page` and `check_page` can take a `limit` too. Theirs is a `Limit`, which is an Int from 1 up,
and any other number panics. Give them a budget by `Limit.of(left) else return`. No call takes an
optional limit, since `Limit.of(0)` is `none`.

## Testing with a bad producer

```stet
import acme/change_feed { FakeFeed }

with Feed = FakeFeed<Int>.new([10, 20, 30, 40, 50], page_size: 2)

test "nothing is counted twice" {
  Feed.script([:repeat(1), :rewind(2)])  // One fault for each fetch.
  var ledger = Ledger {}
  ledger.update()
  expect ledger.balance == 150
}

test "a false compaction stops the ledger" {
  Feed.script([:honest, :compact_falsely(2)])
  var ledger = Ledger {}
  expect ledger.update() fails Incomplete { first: 3, last: 4 }
  expect ledger.balance == 30
}
```

`FakeFeed`'s faults are `:repeat(n)`, `:skip(n)`, `:rewind(n)`, `:compact_falsely(n)`, `:reverse`,
`:reject_token` and `:unavailable`. Its `append`, `announce_floor` and `compact` do what an honest
producer would. `hide(number)` leaves an entry out of the pages until `show(number)`. To write out
every page yourself, use `ScriptedFeed { pages }`.

## The demo

demo/main.stet has a `Feed` over HTTP, and keeps a stock count with its cursor in stock.json. The
pages in demo/pages have a compaction, a repeated entry and a false compaction. If its token is
rejected, it says that it's starting over, and reads from the oldest changes. Those that it has had
are dropped, with a `rewound` warning. A second rejection in the same run stops it.

```sh
stet build demo/main.stet -o tmp/demo
timeout 10 python3 -m http.server 8000 --bind 127.0.0.1 --directory demo/pages 2>/dev/null &
sleep 1; cd tmp; ./demo; ./demo   # The second run resumes, and has nothing new.
```

## What it costs

The reader knows only what the pages show, so it sometimes trusts a bad producer, or blames a good
one.

**Numbers and warnings**

- One wild number that's accepted drops every later entry below it, with only a `rewound` warning.
  After [1, 9000000], the entries 2 and 3 are never delivered, and `catch_up` succeeds. Only a new
  cursor gets them.
- Any entry that comes after a later one was delivered is dropped, even if it was reported missing.
  There's no warning of that on a page that's asked for again after a wait or a cut.
- A healthy producer gets `rewound` warnings when it's read from no token and still has numbers
  behind the cursor, as it may after you start over.
- If the feed loses its newest entries and doesn't raise its floor, it looks as if you've caught up.
  You're told of the gap once a later entry comes.
- A feed that skips numbers by design shows a hole at each.

**Floors**

- A reader that was away for both an announcement and its compaction is told of a gap, since that
  looks the same as a cover-up. If you trust your producer, treat a gap that has a `late_floor` as
  compaction.
- A producer that has lost entries is believed, if it raises its floor before any page shows the
  loss.
- An honest compaction may be called a gap while the cursor is still behind a loss that it has seen.
  That can last a long time after one wild number on a page that waited, was cut or was refused, or
  one wild floor on a last page. A lagging replica can cause it too. `with_floor` overrides it.
- After one false floor, every end of the feed has a shortfall until the feed gets that far or you
  make a new cursor. So a floor that's announced ahead of the feed's own entries stops the ledger
  above.
- One wild floor on a page that has more goes on counting even after the feed has ended below it, so
  every later loss below it is called compaction. Only a new cursor forgets it.

**Waiting**

- Entries behind a hole aren't kept, but fetched again, so one that has vanished by then is missing
  like any other. The same goes for those past a cut.
- Waiting never looks at the next page. If a page is always [1, 2, 4], and 3 is on the page after
  it, 3 becomes a gap and is then dropped.
- It can't help once the token itself has passed the hole. If one page ends at 2 with a token that
  resumes at 4, asking with that token never brings 3.
- A floor that counts turns waiting off below it, even for an entry that the producer still has.
- A read that waits hasn't reached the feed's end, so it reports only its hole. The ledger above can
  succeed, logging a wait, while a shortfall's entries are missing.
- The saved cursor grows by one number for each page that waits, up to its patience for one hole.

**Limits**

- Each call fetches and checks a cut page again, so a limit far below the page size is slow.
- A limit doesn't bound a call's fetches after starting over, since entries that are dropped don't
  count toward it.
- If you refuse a cut batch, its page's floor may not count when the page comes again, though it
  would have the first time.

The port doesn't say which host it reaches, either. That's why the package needn't be added as
trusted.

## What's proved

These promises are proved for any pages that a producer could send, with any patience or limit. If
you call `read_page` or `check_page` yourself, they assume that you go on from the batch's cursor,
or from `with_losses` when you refuse a batch.

- **You never get an entry twice, or out of order.** The numbers in the batches that you accept
  strictly increase across pages and resumes, and a saved cursor reads back as it was.
- **No number is passed over in silence.** Each one that the cursor passes is in exactly one entry,
  gap or compaction of a batch that you accepted.
- **You get what was sent, and nothing else.** Each number on a page that's ahead of the cursor is
  delivered, with an entry that the page had, unless it's behind a wait or past a cut. No number on
  the page is called missing.
- **A loss isn't passed off as compaction.** A number is called compacted only if you vouched for a
  floor above it by `with_floor`, or an earlier page gave such a floor before any page had shown it
  missing. A page shows that by skipping the number, or by ending the feed without it though an
  earlier page had it or the page's own floor is above it.
- **An announced compaction isn't called a gap.** That holds of any range that's wholly below an
  earlier page's floor, as long as you've accepted every batch and set no patience or limit, and the
  feed has never ended short of a floor.
- **A shortfall isn't forgotten.** Once a page has ended the feed below its own floor, each later
  batch that says there's no more reports all that's still missing below that floor, or else waits
  at the first of those numbers.
- **A failure loses nothing.** Whether a catch-up succeeds, a fetch fails or `apply` fails, your
  cursor is where the last accepted batch left it, plus the losses of a batch that you refused.
- **A catch-up doesn't stop early without failing.** It succeeds exactly when you've accepted a
  batch that says there's no more, or that uses up your limit, or when that limit is 0 or less.
- **A wait is neither cut short nor endless.** With patience N, a hole with no late floor isn't
  called a gap until you've accepted N pages with a number above its first. You accept at most N
  waits at one position.
- **A limit is never exceeded, and skips nothing.** No page is fetched once it's used up. If a page
  stays the same until you've moved on, you get the same numbers from it with any limits or none.
  The largest Int counts as no limit.
- **The package doesn't panic,** apart from its fakes. Your code does if it gives `read_page` or
  `check_page` a limit below 1, or makes an `Entry` with a negative number, so check those first.

The exact claims are in promises.stet for one page, in proved.stet for a series of pages, and in
change_feed.stet for fetching and catching up.

The proofs stop in a few places. They're checked for changes of type Int, and the code never looks
inside a change. Saving the cursor along with a batch's effects is up to you, as is what your `Feed`
makes of the producer's answer. `catch_up` isn't proved to end, and doesn't if the producer always
has more, with new entries or fresh tokens. A floor is judged by the order of the pages, and not by
when the producer really lost an entry.

## What's only tested

- The warnings are tested against a slow model, and so is which of two entries with one number is
  delivered.
- So is when `catch_up` fails with `Stalled`. Examples show that it passes on the very failure that
  it got from a fetch or from `apply`.
- A whole feed that doesn't change comes to the same entries, gaps, waits and cursor in limited
  calls as with no limit. A page that isn't cut has the very batch that it would with no limit.
- With no limit, a refused page comes to the same batch when it's sent again.
- A cursor that an earlier version saved still reads.
- A program that passes an optional limit doesn't compile.
- The fakes, the demo and the examples on this page are tested, and so is adding the package to a
  program.

A saved cursor is checked each time that it's read. It's rejected if it's malformed, lacks its
position or floor, or has a number out of range. One that's been changed to another valid cursor
isn't noticed.
