// A feed that ends below a floor: what's reported, for how long, and which floors count afterward.
import change_feed { Batch, Cursor, Event, Feed, ScriptedFeed, catch_up_at_most, check_page }
import ./helpers { Reader, compacted, describe, entry, events_of, gap, last_page, page, shortfall }

test "a feed may end just below its floor" {
  batch = check_page(Cursor.start(1), last_page([1, 2], floor: 3))
  expect batch.events == [entry(1), entry(2)] and batch.cursor.floor == 3
}

test "a floor past the end doesn't make the reader skip real entries" {
  expect events_of([last_page([1], floor: 1000), page([2])])
    == [entry(1), shortfall(2, 999), entry(2)]
}

test "a floor past the end doesn't excuse what was missing by then" {
  expect events_of([last_page([1], floor: 5), page([5], floor: 5)])
    == [entry(1), shortfall(2, 4), gap(2, 4, late_floor: 5), entry(5)]
}

test "an earlier floor still counts after the feed has ended below it" {
  expect events_of([page([1], floor: 5), last_page([]), page([5])])
    == [entry(1), shortfall(2, 4, is_compaction: true), compacted(2, 4, floor: 5), entry(5)]
}

test "a shortfall that's only partly below an earlier floor isn't compaction" {
  expect events_of([page([1], floor: 5), last_page([], floor: 6)]) == [entry(1), shortfall(2, 5)]
}

test "a shortfall is reported at each read, less the entries that have turned up" {
  pages = [last_page([], floor: 5), last_page([], floor: 5), last_page([1, 2], floor: 5)]
  expect events_of(pages) == [shortfall(1, 4), shortfall(1, 4), entry(1), entry(2), shortfall(3, 4)]
}

test "a floor past the end isn't believed when it's given again, or another is" {
  ended = last_page([1], floor: 5)
  expect events_of([ended, page([], floor: each(5, 9)), page([5], floor: 5)])
    == [entry(1), shortfall(2, 4), gap(2, 4, late_floor: 5), entry(5)]
  expect events_of([ended, page([], floor: 4), page([4])])
    == [entry(1), shortfall(2, 4), gap(2, 3), entry(4)]
}

test "no floor counts when only some of a shortfall's numbers turn up" {
  ended = last_page([1], floor: 5)
  expect events_of([ended, page([2, 3], floor: 5), page([5])])
    == [entry(1), shortfall(2, 4), entry(2), entry(3), gap(4, 4), entry(5)]
}

test "a lower floor past the end doesn't replace a higher one" {
  ended = [last_page([1], floor: 9), last_page([], floor: 3)]
  expect events_of(ended + [page([2], floor: 9), page([9])]).last_items(2) == [gap(3, 8), entry(9)]
}

test "a floor past the end still doesn't count after a change of token, or a lower floor from outside" {
  short = check_page(Cursor.start(1), last_page([1], floor: 5)).cursor
  cursor = check_page(each(short.with_token(none), short.with_floor(3)), page([], floor: 5)).cursor
  expect check_page(cursor, page([5])).events == [gap(2, 4), entry(5)]
}

test "floors count again once the cursor has reached the one that was past the end" {
  ended = last_page([1], floor: 5)
  expect events_of([ended, page([4], floor: 9), page([9])]).last_items(2)
    == [compacted(5, 8, floor: 9), entry(9)]
}

test "a floor that was in time holds up no later one when the feed ends below it" {
  ended = last_page([], floor: 5)
  expect events_of([page([1], floor: 5), ended, page([], floor: 9), page([9])])
    == [entry(1), shortfall(2, 4, is_compaction: true), compacted(2, 8, floor: 9), entry(9)]
}

test "a caller can vouch for a floor that didn't count" {
  cursor = check_page(Cursor.start(1), last_page([1], floor: 5)).cursor.with_floor(5)
  expect check_page(cursor, page([5])).events == [compacted(2, 4, floor: 5), entry(5)]
}

test "a shortfall is reported again on pages with a lower floor, or none" {
  var reader = Reader()
  expect reader.read([last_page([1, 2], floor: 5)]) == "1, 2, short of 3-4; no more"
  expect reader.read([last_page([])]) == "short of 3-4; no more"
  expect reader.read([last_page([3], floor: 2)]) == "3, short of 4-4; no more"
  expect reader.read([last_page([5])]) == "gap 4-4, 5; no more"
  expect reader.read([last_page([])]) == "; no more"
}

test "a shortfall is reported again after its batch was refused" {
  var reader = Reader()
  expect reader.read([last_page([1, 2], floor: 5)], is_accepted: false)
    == "1, 2, short of 3-4; refused"
  expect reader.read([last_page([1, 2])]) == "1, 2, short of 3-4; no more"
}

test "a shortfall past a cut is reported once the feed's end is reached" {
  var reader = Reader()
  expect reader.read([last_page([1, 2], floor: 5)], limit: 1) == "1; more"
  expect reader.read([last_page([1, 2])]) == "2, short of 3-4; no more"
}

test "a read that waits leaves the rest of a shortfall for the one that reaches the end" {
  var reader = Reader(1)
  expect reader.read([last_page([1], floor: 9)]) == "1, short of 2-8; no more"
  expect reader.read([last_page([4])]) == "waiting 2-3; no more"
  expect reader.read([last_page([4])]) == "gap 2-3, 4, short of 5-8; no more"
}

test "a shortfall outlasts a change of token, and is compaction once the caller vouches for it" {
  var reader = Reader()
  expect reader.read([last_page([1], floor: 5)]) == "1, short of 2-4; no more"
  reader.save(reader.cursor().with_token(none))
  expect reader.read([page([]), last_page([])]) == "short of 2-4; no more"
  reader.save(reader.cursor().with_floor(5))
  expect reader.read([last_page([])]) == "short of compacted 2-4; no more"
}

test "a shortfall is reported at once, and doesn't count as a wait" {
  var reader = Reader(1)
  expect reader.read([last_page([], floor: 3)]) == "short of 1-2; no more"
  expect reader.read([last_page([3])]) == "waiting 1-2; no more"
}

test "a page that ends at the limit still has its shortfall" {
  var cursor = Cursor.start(1), events = List<Event<Int>>()
  with Feed = ScriptedFeed<Int> { pages: [last_page([1, 2], floor: 5)] } {
    expect not catch_up_at_most(edit cursor, 2, (batch: Batch<Int>) => events.extend(batch.events))
  }

  expect events.map(describe) == ["1", "2", "short of 3-4"]
  expect events[2] is :shortfall(range) and not range.is_compaction
}
