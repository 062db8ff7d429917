# Reviews

## 2027-01-07, after the ticket on limits (a4f202a)

**No bug found.** Two sentences in README.md said more than is true, and the next commit corrects
them (3 and 4 below).

### What I tried
All of it was from a separate program that adds the package, or through the built demo.

- 100,000 runs against an honest `FakeFeed` that appends, hides, shows, announces and compacts between
  calls, with random limits and patience, refused batches and a saved cursor. Each number was
  accounted for once and in order, no call went over its limit, and there was no warning or stall.
- 100,000 runs with repeats, rewinds, reversed pages, outages, rejected tokens and restarts from no
  token. Each gave exactly the feed's entries.
- Pages of 2 million entries that are tied, paired, reversed, scrambled, full of holes or at the
  largest Int (under 0.2 s each), 2 million pages (under 0.3 s), and a patience of 10,000.
- Saved cursors that are cut short, malformed or out of range, and changes of type Text.
- The demo with odd tokens and item names, bad JSON, a negative number, 300,000 items, and a
  stock.json that's cut short or is a link. Each gave the right stock, or stopped with an error.

### For the owner to decide
I saw each of these. None breaks the spec, but each could hurt a user. A page is written as its
numbers, and says there's no more unless stated.

1. **One wild number drops every later entry.** [1, 9000000] gives 1, gap 2-8999999, 9000000. Then
   [2, 3] gives only the warning `rewound(2, 3)`, and the call succeeds. A program that accepts gaps
   and ignores warnings, like the README's `Index`, gets nothing more until it makes a new cursor.
   No page of the documents lists this cost.
2. **A limit that has run down to 0 can become no limit.** `Limit.of(0)` is `none`, so
   `catch_up_at_most(edit cursor, Limit.of(budget - used), …)` compiles, and hands over the whole
   backlog just when the budget is spent. A plain 0 panics in the caller. Should that function
   accept `none` at all?
3. **Refusing a cut batch can turn an honest compaction into a gap.** [1, 2, 3, 4, 6] with floor 4 and
   limit 1 gives 1. The producer then compacts, and [4, 6] gives compacted 2-3. If that first batch is
   refused once and then accepted, its cursor has floor 0 and not 4, and [4, 6] gives gap 2-3 with a
   late floor. NOTES.md allows it, but README.md said that a refused page comes to the same batch
   when it's sent again, which is true and tested only with no limit.
4. **An entry that the reader saw, and then saw was gone, can be excused by a later floor.** [1, 2, 3]
   with limit 2 gives 1, 2. The same token then gives [1, 2], and the call reports nothing. An empty
   page with floor 4 and more, and then [4], give compacted 3-3. The same happens behind a wait. It
   falls under the settled rule that a floor on an earlier page is believed, though here the reader
   had the evidence. README.md's "before any page had shown it missing" read as ruling it out.
5. **A limit multiplies the wait.** Every page is [2, 4, 6], with patience 2. With no limit it's read
   in 3 calls, and with limit 1 it takes 9, of which 6 wait and report no more.
6. **A wild number past a cut is remembered, though no event shows it.** [1, 2, 9000000] with limit 1
   gives just 1. If the producer then mends the page, honest compactions below 9000000 are called
   gaps, and only the cursor's `refused_floor` says why.
7. **A late entry on a page that's asked for again gets no warning.** [1, 3, 4] with limit 2 gives 1,
   gap 2-2, 3. Then [1, 2, 3, 4] gives only 4, so nothing says that 2 exists after all.
8. **A limit far below the page size is slow.** 100,000 entries in pages of 10,000 take 5 s and
   100,000 fetches with limit 1.

The costs that NOTES.md lists as settled on floors behave as it says: a floor on the hole's own page,
a cover-up announced a page early, and a wild floor on a last page or on one that has more.

## 2027-01-07, a second look (fd0d6bf)

**No bug found.** This review looked where the one above didn't, and its eight costs still stand.

### What I tried
All of it was from separate programs that add the package, or through the built demo.

- Upgrades from four earlier versions. Cursors that each saved inside a program's own record, as JSON
  and as bytes, read back the same today, and the program built unchanged.
- 480,000 random pages with no limit, with floors, patience, refusals and changes of token. Each
  event and cursor was the same as in the version before limits.
- Changes of a `unique` type and of an optional float, two feeds of different types read one inside
  the other, and a catch-up whose deadline passes, which fails as canceled.
- 2 million pages behind the cursor and then 2 million new ones (1.1 s).
- The README's examples, taken from its text, and `FakeFeed`'s faults with counts of 0, 1 and 2^56.
- The demo against a server that hangs, cuts a body short, redirects, answers 404 or 500, leaves out
  the floor or has a base path. Also the demo killed 100 times as it worked, and four copies run at
  once. stock.json always had the right quantities for its cursor.

### For the owner to decide
I saw each of these. None breaks the spec, but each could hurt a user. Pages are written as above.

1. **A shortfall goes quiet if the next page has no floor.** [1, 2] with floor 5 gives 1, 2 and a
   shortfall of 3-4. An empty page with no floor then gives no event, though 3 and 4 never came. So
   the README's ledger fails once, and succeeds on its next run. NOTES.md allows it, but README.md
   says just that "the rest are reported again", and a producer may announce a floor only once.
2. **A floor announced ahead of its compaction turns waiting off below it.** Give `FakeFeed` five
   entries, `announce_floor(4)` and `hide(3)`, and compact nothing. With patience 5, 3 is given up at
   once, and isn't delivered after `show(3)`. The ticket on waiting asked for that, but the README's
   limits on waiting don't say that it loses an entry that the producer still has.
3. **A wild number behind a wait uses up the wait of holes that haven't appeared yet.** With patience
   2, [1, 3, 9000000] waits twice at 2. The mended page [1, 2, 3, 5] then gives 2, 3, gap 4-4, 5, with
   no wait for 4.
4. **Waiting never looks at the next page.** With patience 2, let the pages be [1, 2, 4] with more, and
   [3, 5]. The first is read three times, and ends in gap 3-3. The second then drops 3 as `rewound`.
   So patience doesn't help with a producer that lists its entries in the order that they commit.
5. **A limit doesn't bound a call's work after a restart.** At position 1,000, with pages of one entry,
   `with_token(none)` and limit 1 fetch and apply 1,001 pages in one call.
6. **A healthy producer can be blamed.** `Cursor.start(3)` and [1, 2, 3] give the warning
   `rewound(1, 2)`, which the README's ledger logs as "the producer misbehaved".
7. **The demo, which callers may copy, never recovers from an expired token.** Every run stops with
   "the producer rejected the cursor's token", since it doesn't call `with_token(none)`. It also saves
   the whole stock after each page, so in pages of 100, 100,000 items take 4 s and 300,000 take 27 s.
