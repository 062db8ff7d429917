# Notes

## Rules that must always hold
1. Whatever my patience, I get entries in strictly rising order, across pages and resumes, and never
   get one twice.
2. When I resume from a saved cursor, I get nothing that came before it.
3. No number is passed over in silence. I get its entry, or I'm told the exact range that's missing.
4. I get every entry that the producer sends ahead of my cursor, and none that it didn't send. The
   exception is an entry behind a hole that I wait at, or past where my limit cuts a page, which I
   get only if it's sent again.
5. A missing range is called compaction only if all of it is below a floor that was announced before
   it went missing. Otherwise I'm told that it's a gap, once any wait is over. So no page's floor
   excuses a number that the reader had already seen was gone, or a hole that it waited at on that
   page or an earlier one.
6. If a fetch or my own code fails, my cursor keeps its place, so trying again loses nothing.
7. With patience N, I accept at most N waits at one position, and a hole with no late floor is never
   called a gap until N earlier pages have had a number above its first.
8. A catch-up never hands me more entries than my limit, and none if that's 0 or less.
9. On a feed that doesn't change, reading to the end in limited calls gives me the same entries as
   reading with no limit.
10. While entries of a shortfall are still missing, no read reaches the feed's end without telling
    me. A read that waits hasn't reached the end, so it reports only its hole.

## Other rules

### Floors
- Once the reader knows that a number ahead of the cursor is missing with no excuse, no page's floor
  counts until the cursor has passed that number, whether the floor is the same, lower or higher. It
  knows that of a hole on a page that waited or was cut, of a loss in a batch that was refused, and
  of a number that the feed ended without, though that page's floor was above it or an earlier page
  had it.
- The exception is a cut page, if no earlier page's loss is still ahead. Its floor counts, unless
  it's above a loss that's past the cut. Then none of it counts, or reading the page again would
  excuse its own loss, against rule 5.
- The floor of a batch that's refused is forgotten.
- A range that's only partly below the floor is one gap, and isn't split.

### Waiting and cuts
- What's left of a hole is compaction if a floor that counted before the wait covers all of it. With
  a floor of 4 that came in time, a hole of 2-4 waits. If 4 then turns up, 2-3 is compaction, though
  patience 0 would have called 2-4 a gap.
- The count of waits is wiped only by a page that moves the position, and neither waits nor is cut.
  A cut page doesn't add to it. So holes that were seen together are given up together, even across
  a cut or a change of token or patience.
- Numbers that come again after a wait or a cut get no `rewound` warning even if they now come over
  several pages. They get one if the program has changed to another token since.

### Events and failures
- Of two entries on a page that have the same number, the first is delivered.
- A page's warnings come before its other events, and a shortfall comes last.
- A shortfall is never waited for. It runs up to the highest of its page's floor, one that counts,
  and any that an earlier page ended the feed below, even if that page was refused or cut.
- `catch_up` gives `apply` each page's batch, even if it has no events.
- `catch_up` fails with `Stalled` when two pages lead to the same token, both say that there's more,
  and no new entry has come with or between them. Empty pages with fresh tokens are followed.

### Saved cursors
- A cursor that an earlier version saved knows only of the losses that it recorded. An earlier
  version can read today's JSON, and forgets the fields that it doesn't know of, but can't read
  today's bytes.

### The fakes
- `FakeFeed` fills a page with the entries after a hidden one. Its token passes a hidden entry only
  if the page has a later one, and it has more only if a visible entry follows. A number can be
  hidden before it's appended. Faults count hidden entries too, and compaction removes them.
- `FakeFeed` panics if it's given a change to number with the largest Int, since its token is the
  number after. `ScriptedFeed` can send that entry.
