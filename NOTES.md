# Notes

## Open questions
- **Does a floor count if it arrives on the same page as the hole that it would explain?** Here it
  doesn't. The reader can't tell that from a producer that lost entries and raised its floor to
  cover them, so it takes "announced before" to mean "on an earlier page". The cost is that a reader
  who was away for both an honest announcement and its compaction is told of a gap. That gap carries
  the floor as `late_floor`, so a program that trusts its producer can treat it more gently. The
  reader can only go by the order that it sees, so a producer that has lost entries, and raises its
  floor on a page before the one that shows the loss, is believed.
- **What if the feed ends below its own floor?** Either the newest entries are gone, or the floor is
  false. Skipping to a false floor would drop real entries, so the reader reports a `:shortfall`,
  stays where it is, and refuses that floor if it's new. So a producer that announces a floor ahead
  of its own entries gets a shortfall too, which stops the README's ledger. Until the cursor has
  passed every number below the refused floor, no page's floor counts, whether it's the same, lower
  or higher. The cost is that after a wild floor on a last page, honest compactions are called gaps
  (with a `late_floor`) up to that floor, unless the program calls `with_floor`.
- **Should a floor stop counting once the feed has ended below it?** Here it goes on counting if it
  came in time, since an honest compaction of the newest entries looks the same. The cost is that
  one wild floor on a page that has more is believed for good: every later loss below it is called
  compaction, and each last page has a shortfall. Only a new cursor forgets it.
- **What should the reader remember of a batch that the program didn't accept?** Here it keeps the
  losses, so that a later floor can't excuse them, and forgets the page's floor, which may be why it
  was refused. Both err toward a gap. The cost is that after one wild number on a refused page,
  honest compactions are called gaps up to that number, unless the program calls `with_floor`.
- **Are sequence numbers consecutive?** The spec only says that they rise, but it calls skipped
  numbers missing, so they're taken to be. A feed that skips numbers by design shows a gap at each.

## Rules that must always hold
1. I get entries in strictly rising order, across pages and resumes, and never get one twice.
2. When I resume from a saved cursor, I get nothing that came before it.
3. No number is passed over in silence. I get its entry, or I'm told the exact range that's missing.
4. I get every entry that the producer sends ahead of my cursor, and none that it didn't send.
5. A missing range is called compaction only if all of it is below a floor that was announced before
   it went missing. Otherwise I'm told that it's a gap.
6. If a fetch or my own code fails, my cursor keeps its place, so trying again loses nothing.

## Other rules
- A range that's only partly below the floor is one gap, and isn't split.
- A floor is never withdrawn. A page that gives a lower one, or none, leaves it as it was.
- Of two entries on a page that have the same number, the first is delivered.
- An entry that arrives after a later one was delivered is dropped, even if it was reported missing.
- A page's warnings come before its other events, and a shortfall comes last. That's given at each
  read for as long as the feed ends below that page's floor, or one that counts. Once a later entry
  comes, what's still missing is reported as a gap or a compaction.
- `catch_up` fails with `Stalled` when two pages lead to the same token, both say that there's more,
  and no new entry has come with or between them. Empty pages with fresh tokens are followed.
- A cursor that was saved before it had `refused_floor` reads as having refused none. A version from
  before then can read today's JSON, and forgets the refused floor, but can't read today's bytes.
- `FakeFeed` panics if it's given a change to number with the largest Int, since its token is the
  number after. `ScriptedFeed` can send that entry.
