import ./tests/helpers { compacted, entry, events_of, gap, last_page, page, shortfall, warning }

test "an honest page is handed over, and moves the cursor" {
  batch = check_page(Cursor.start(1), page([1, 2]))
  expect batch.events == [entry(1), entry(2)]
  expect batch.cursor.position == 2 and batch.cursor.token == "next" and batch.has_more
}

test "an empty page moves only the token" {
  batch = check_page(Cursor.start(5), page([]))
  expect batch.events.is_empty() and batch.cursor.position == 4 and batch.cursor.token == "next"
}

test "a gap has its exact range, at the start, inside a page or between pages" {
  expect events_of([page([3, 5]), page([9])])
    == [gap(1, 2), entry(3), gap(4, 4), entry(5), gap(6, 8), entry(9)]
}

test "numbers can run from 0 to the largest Int" {
  top = Int.max_value()
  batch = check_page(Cursor.start(0), page([0, top]))
  expect batch.events == [entry(0), gap(1, top - 1), entry(top)]
  expect check_page(batch.cursor, page([])).cursor.position == top
}

test "a page that's out of order is put in order" {
  expect events_of([page([1, 3, 2])]) == [warning(:out_of_order), entry(1), entry(2), entry(3)]
}

test "of two entries with one number, the first is delivered" {
  var sent = page([1, 1, 2])
  sent.entries[1].change = -1
  expect events_of([sent]) == [warning(:repeated(1)), entry(1), entry(2)]
}

// A sort that isn't stable often keeps the order of a short list anyway.
test "the first of each number is delivered on a large page too" {
  count = 5_000
  var sent = page(List.filled_by(2 * count, at => count - at % count))
  for edit second in sent.entries[count..] { second.change = -1 }
  expect events_of([sent]).filter(event => event is not :warning(_))
    == List.filled_by(count, at => entry(at + 1))
}

test "entries behind the cursor aren't delivered again" {
  expect events_of([page([1, 2]), page([1, 2, 3])])
    == [entry(1), entry(2), warning(:rewound(1, 2)), entry(3)]
}

test "an entry that comes after its gap was reported isn't delivered out of order" {
  expect events_of([page([2]), page([1])]) == [gap(1, 1), entry(2), warning(:rewound(1, 1))]
}

test "a range below a floor from an earlier page is compaction" {
  expect events_of([page([1], floor: 5), page([5], floor: 5)])
    == [entry(1), compacted(2, 4, floor: 5), entry(5)]
}

test "a range that reaches the floor is a gap, all of it" {
  expect events_of([page([1], floor: 5), page([6], floor: 5)]) == [entry(1), gap(2, 5), entry(6)]
}

test "a floor that comes with the hole is too late" {
  expect events_of([page([1]), page([5], floor: 5)])
    == [entry(1), gap(2, 4, late_floor: 5), entry(5)]
}

test "a floor that comes after the hole changes nothing" {
  expect events_of([page([1, 5]), page([6], floor: 5)]) == [entry(1), gap(2, 4), entry(5), entry(6)]
}

test "entries below the floor are delivered while they last" {
  expect events_of([page([1], floor: 5), page([2, 4, 5])])
    == [entry(1), entry(2), compacted(3, 3, floor: 5), entry(4), entry(5)]
}

test "a floor stands when later pages give a lower one" {
  expect events_of([page([1], floor: 5), page([2], floor: each(0, 3)), page([5])])
    == [entry(1), entry(2), compacted(3, 4, floor: 5), entry(5)]
}

test "a floor that was announced outside the pages counts" {
  cursor = Cursor.start(1).with_floor(100).with_floor(7)
  expect check_page(cursor, page([100])).events == [compacted(1, 99, floor: 100), entry(100)]
}

test "a page that breaks several promises gets a warning for each" {
  expect check_page(Cursor.start(4), page([4, 3, 4, 1, 4])).events
    == [warning(:rewound(1, 3)), warning(:out_of_order), warning(:repeated(4)), entry(4)]
}

test "a feed may end just below its floor" {
  batch = check_page(Cursor.start(1), last_page([1, 2], floor: 3))
  expect batch.events == [entry(1), entry(2)] and batch.cursor.floor == 3
}

test "a floor past the end doesn't make the reader skip real entries" {
  expect events_of([last_page([1], floor: 1000), page([2])])
    == [entry(1), shortfall(2, 999), entry(2)]
}

test "a floor past the end doesn't excuse what was missing by then" {
  expect events_of([last_page([1], floor: 5), page([5], floor: 5)])
    == [entry(1), shortfall(2, 4), gap(2, 4, late_floor: 5), entry(5)]
}

test "an earlier floor still counts after the feed has ended below it" {
  expect events_of([page([1], floor: 5), last_page([]), page([5])])
    == [entry(1), shortfall(2, 4, is_compaction: true), compacted(2, 4, floor: 5), entry(5)]
}

test "a shortfall that's only partly below an earlier floor isn't compaction" {
  expect events_of([page([1], floor: 5), last_page([], floor: 6)]) == [entry(1), shortfall(2, 5)]
}

test "a shortfall is reported at each read, less the entries that have turned up" {
  pages = [last_page([], floor: 5), last_page([], floor: 5), last_page([1, 2], floor: 5)]
  expect events_of(pages) == [shortfall(1, 4), shortfall(1, 4), entry(1), entry(2), shortfall(3, 4)]
}

test "a refused floor isn't believed when it's given again, or another is" {
  ended = last_page([1], floor: 5)
  expect events_of([ended, page([], floor: each(5, 9)), page([5], floor: 5)])
    == [entry(1), shortfall(2, 4), gap(2, 4, late_floor: 5), entry(5)]
  expect events_of([ended, page([], floor: 4), page([4])])
    == [entry(1), shortfall(2, 4), gap(2, 3), entry(4)]
}

test "a floor stays refused when only some of the numbers below it turn up" {
  ended = last_page([1], floor: 5)
  expect events_of([ended, page([2, 3], floor: 5), page([5])])
    == [entry(1), shortfall(2, 4), entry(2), entry(3), gap(4, 4), entry(5)]
}

test "a lower floor that's refused doesn't replace a higher one" {
  ended = [last_page([1], floor: 9), last_page([], floor: 3)]
  expect events_of(ended + [page([2], floor: 9), page([9])]).last_items(2) == [gap(3, 8), entry(9)]
}

test "a floor stays refused after a change of token, or a lower floor from outside" {
  refused = check_page(Cursor.start(1), last_page([1], floor: 5)).cursor
  cursor =
    check_page(each(refused.with_token(none), refused.with_floor(3)), page([], floor: 5)).cursor
  expect check_page(cursor, page([5])).events == [gap(2, 4), entry(5)]
}

test "floors count again once the cursor has reached the refused one" {
  ended = last_page([1], floor: 5)
  expect events_of([ended, page([4], floor: 9), page([9])]).last_items(2)
    == [compacted(5, 8, floor: 9), entry(9)]
}

test "a floor that was in time isn't refused when the feed ends below it" {
  ended = last_page([], floor: 5)
  expect events_of([page([1], floor: 5), ended, page([], floor: 9), page([9])])
    == [entry(1), shortfall(2, 4, is_compaction: true), compacted(2, 8, floor: 9), entry(9)]
}

test "a caller can vouch for a floor that was refused" {
  cursor = check_page(Cursor.start(1), last_page([1], floor: 5)).cursor.with_floor(5)
  expect check_page(cursor, page([5])).events == [compacted(2, 4, floor: 5), entry(5)]
}

test "a page is cut at the last entry that the limit allows, and is asked for again" {
  sent = last_page([1, 3, 5])
  cut = check_page(Cursor.start(1).with_token("this"), sent, limit: 2)
  expect cut.events == [entry(1), gap(2, 2), entry(3)] and cut.has_more
  expect cut.cursor.position == 3 and cut.cursor.token == "this"
  expect check_page(cut.cursor, sent).events == [gap(4, 4), entry(5)]
}

test "a page with no number above the last entry allowed isn't cut" {
  sent = page([2, 1, 2], floor: 5, has_more: each(true, false))
  expect check_page(Cursor.start(1), sent, limit: each(2, 3, Int.max_value()))
    == check_page(Cursor.start(1), sent)
}

// Returns the events of these pages, read in turn after a page that a limit of 1 has cut.
fn events_after_cut(
  cut: Page<Int>,
  pages: [Page<Int>],
  is_accepted: Bool = true,
) -> List<Event<Int>> {
  start = Cursor.start(1)
  first = check_page(start, cut, limit: 1)
  events_of(pages, if is_accepted { first.cursor } else { start.with_losses(first) })
}

test "a cut page's floor doesn't excuse its own hole when it's read again" {
  sent = page([1, 3], floor: 3)
  expect events_after_cut(sent, [sent]) == [gap(2, 2, late_floor: 3), entry(3)]
}

test "a cut page's floor doesn't excuse its own shortfall when it's read again" {
  sent = last_page([1, 2], floor: 5)
  ended = last_page([], floor: 5)
  expect events_after_cut(sent, [sent, ended]) == [entry(2), shortfall(3, 4), shortfall(3, 4)]
}

test "no later floor excuses a hole past a cut, even if the batch was refused" {
  pages = [page([1, 2], floor: 4), page([4])]
  expect events_after_cut(page([1, 2, 4]), pages, is_accepted: each(true, false)).last_items(2)
    == [gap(3, 3), entry(4)]
}

test "a cut page's floor counts if its holes are all above that floor" {
  expect events_after_cut(page([1, 2, 3, 5], floor: 4), [page([3, 5], floor: 5)])
    == [compacted(2, 2, floor: 4), entry(3), gap(4, 4, late_floor: 5), entry(5)]
}

test "a cut page's floor counts if its holes were excused already" {
  cut = check_page(Cursor.start(1).with_floor(3), page([1, 3, 4], floor: 4), limit: 1)
  expect check_page(cut.cursor, page([4])).events == [compacted(2, 3, floor: 4), entry(4)]
}

test "a page can be cut before the largest Int" {
  top = Int.max_value()
  sent = last_page([1, top], floor: top)
  expect events_after_cut(sent, [sent]) == [gap(2, top - 1, late_floor: top), entry(top)]
}
