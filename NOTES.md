# Notes

## Rules that must always hold
1. Whatever my patience, I get entries in strictly rising order, across pages and resumes, and never
   get one twice.
2. When I resume from a saved cursor, I get nothing that came before it.
3. No number is passed over in silence. I get its entry, or I'm told the exact range that's missing.
4. I get every entry that the producer sends ahead of my cursor, and none that it didn't send. The
   exception is an entry behind a hole that I wait at, or past where my limit cuts a page, which I
   get only if it's sent again.
5. A missing range is called compaction only if all of it is below a floor that was announced before
   it went missing. Otherwise I'm told that it's a gap, once any wait is over. So no page's floor
   excuses a number that the reader had already seen was gone, or a hole that it waited at on that
   page or an earlier one.
6. If a fetch or my own code fails, my cursor keeps its place, so trying again loses nothing.
7. With patience N, I accept at most N waits at one position, and a hole with no late floor is never
   called a gap until N earlier pages have had a number above its first.
8. A catch-up never hands me more entries than my limit, and none if that's 0 or less.
9. On a feed that doesn't change, reading to the end in limited calls gives me the same entries as
   reading with no limit.
10. While entries of a shortfall are still missing, no read reaches the feed's end without telling
    me. A read that waits hasn't reached the end, so it reports only its hole.

## Other rules

### When a floor counts
- Once the reader knows that a number ahead of the cursor is missing with no excuse, no page's floor
  counts until the cursor has passed that number, whether the floor is the same, lower or higher.
  It knows that of a hole on a page that waited or was cut, a loss in a batch that was refused, and a
  number that the feed ended without, though that page's floor was above it or an earlier page had
  it. The cost is that honest compactions are called gaps in that time, as after one wild number or
  floor, or a lagging replica, unless the program calls `with_floor`.

### Settled by the owner, with their costs
- **A floor doesn't count on the same page as the hole that it would explain.** The reader can't tell
  that from a cover-up, so "announced before" means "on an earlier page". The cost is that a reader
  who was away for both an honest announcement and its compaction is told of a gap, with the floor
  as `late_floor`. And a producer that has lost entries, and raises its floor on a page before the
  one that shows the loss, is believed.
- **If the feed ends below its own floor, the cursor doesn't skip to it,** since a false floor would
  drop real entries. The reader reports a `:shortfall`. The cost is that a floor announced ahead of
  the feed's own entries stops the README's ledger.
- **A floor that came in time goes on counting after the feed has ended below it,** since an honest
  compaction of the newest entries looks the same. The cost is that one wild floor on a page that
  has more is believed for good: every later loss below it is called compaction, and each last page
  has a shortfall. Only a new cursor forgets it.
- **Of a batch that the program didn't accept, the reader keeps the losses and forgets the floor.**
  Both err toward a gap.
- **What's left of a hole is compaction if a floor that counted before the wait covers all of it.**
  With a floor of 4 that came in time, a hole of 2-4 waits. If 4 then turns up, 2-3 is compaction,
  though patience 0 would have called 2-4 a gap.
- **Sequence numbers are consecutive.** The cost is that a feed that skips numbers by design shows a
  hole at each.
- **`fetch` doesn't declare that it dials,** so the package needn't be added as trusted. The cost is
  that the port doesn't say which host it reaches.

### Waiting
- Compaction, and a gap with a late floor, are reported at once. The reader waits at the first other
  hole on a page, unless as many earlier pages as its patience each had a number above its first.
- A batch that waits ends with the hole, and has no more. Its cursor is just before the hole, with
  the token that fetched the page.
- Only accepted pages count. A page that moves the position, and neither waits nor is cut, wipes the
  count. A change of token or patience keeps it.
- Numbers that come again only because the reader asked again get no `rewound` warning, even if they
  now come over several pages. They get one if the program has changed to another token since.
- `FakeFeed` leaves a hidden entry out, and fills the page with those after it. Its token passes one
  only if the page has a later entry, and it has more only if a visible entry follows. A number can
  be hidden before it's appended. Faults count hidden entries too, and compaction removes them.

### Limits
- Only delivered entries count toward a limit, which is for one call and isn't saved. A call that
  reaches it fetches no further page, and reports whether its last batch said there's more.
- A page is cut only if it has a number above the last entry allowed. Its batch has the whole page's
  warnings, ends at that entry, and has more. Its cursor is at that entry, with the token that
  fetched the page. Numbers that come again for that reason are treated as they are after a wait.
- A cut page's floor counts, unless the page already lacks a number that's past the cut, below that
  floor and not yet excused. Then none of it counts, or reading the page again would excuse its own
  loss, against rule 5.
- A cut page keeps a wait's count and doesn't add to it, so holes that were seen together are given
  up together.

### The rest
- A range that's only partly below the floor is one gap, and isn't split.
- A floor is never withdrawn. A page that gives a lower one, or none, leaves it as it was.
- Of two entries on a page that have the same number, the first is delivered.
- An entry that arrives after a later one was delivered is dropped, even if it was reported missing.
  There's no warning of that if it's on a page that the reader asked for again.
- A page's warnings come before its other events, and a shortfall comes last. That's given at each
  read that reaches the feed's end, whatever the patience. It runs up to the highest of that page's
  floor, one that counts, and any that an earlier page ended the feed below, even if that page was
  refused or cut. Once a later entry comes, what's missing below it is a hole like any other.
- `catch_up` fails with `Stalled` when two pages lead to the same token, both say that there's more,
  and no new entry has come with or between them. Empty pages with fresh tokens are followed.
- A cursor that an earlier version saved knows only of the losses that it recorded. An earlier
  version can read today's JSON, and forgets the fields that it doesn't know of, but can't read
  today's bytes.
- `FakeFeed` panics if it's given a change to number with the largest Int, since its token is the
  number after. `ScriptedFeed` can send that entry.
