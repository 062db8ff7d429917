test "an honest page is handed over, and moves the cursor" {
  batch = check_page(Cursor.start(1), page_of([1, 2]))
  expect batch.events == [entry(1), entry(2)]
  expect batch.cursor.position == 2 and batch.cursor.token == "next" and batch.has_more
}

test "an empty page moves only the token" {
  batch = check_page(Cursor.start(5), page_of([]))
  expect batch.events.is_empty() and batch.cursor.position == 4 and batch.cursor.token == "next"
}

test "a gap has its exact range, at the start, inside a page or between pages" {
  expect events_of([page_of([3, 5]), page_of([9])])
    == [gap(1, 2), entry(3), gap(4, 4), entry(5), gap(6, 8), entry(9)]
}

test "numbers can run from 0 to the largest Int" {
  top = Int.max_value()
  batch = check_page(Cursor.start(0), page_of([0, top]))
  expect batch.events == [entry(0), gap(1, top - 1), entry(top)]
  expect check_page(batch.cursor, page_of([])).cursor.position == top
}

test "a page that's out of order is put in order" {
  expect events_of([page_of([1, 3, 2])]) == [warning(:out_of_order), entry(1), entry(2), entry(3)]
}

test "of two entries with one number, the first is delivered" {
  var page = page_of([1, 1, 2])
  page.entries[1].change = "an impostor"
  expect events_of([page]) == [warning(:repeated(1)), entry(1), entry(2)]
}

// A sort that isn't stable often keeps the order of a short list anyway.
test "the first of each number is delivered on a large page too" {
  count = 5_000
  var page = page_of(List.filled_by(2 * count, at => count - at % count))
  for edit second in page.entries[count..] { second.change = "an impostor" }
  expect events_of([page]).filter(event => event is not :warning(_))
    == List.filled_by(count, at => entry(at + 1))
}

test "entries behind the cursor aren't delivered again" {
  expect events_of([page_of([1, 2]), page_of([1, 2, 3])])
    == [entry(1), entry(2), warning(:rewound(1, 2)), entry(3)]
}

test "an entry that comes after its gap was reported isn't delivered out of order" {
  expect events_of([page_of([2]), page_of([1])]) == [gap(1, 1), entry(2), warning(:rewound(1, 1))]
}

test "a range below a floor from an earlier page is compaction" {
  expect events_of([page_of([1], floor: 5), page_of([5], floor: 5)])
    == [entry(1), compacted(2, 4, floor: 5), entry(5)]
}

test "a range that reaches the floor is a gap, all of it" {
  expect events_of([page_of([1], floor: 5), page_of([6], floor: 5)])
    == [entry(1), gap(2, 5), entry(6)]
}

test "a floor that comes with the hole is too late" {
  expect events_of([page_of([1]), page_of([5], floor: 5)])
    == [entry(1), gap(2, 4, late_floor: 5), entry(5)]
}

test "a floor that comes after the hole changes nothing" {
  expect events_of([page_of([1, 5]), page_of([6], floor: 5)])
    == [entry(1), gap(2, 4), entry(5), entry(6)]
}

test "entries below the floor are delivered while they last" {
  expect events_of([page_of([1], floor: 5), page_of([2, 4, 5])])
    == [entry(1), entry(2), compacted(3, 3, floor: 5), entry(4), entry(5)]
}

test "a floor stands when later pages give a lower one" {
  expect events_of([page_of([1], floor: 5), page_of([2], floor: each(0, 3)), page_of([5])])
    == [entry(1), entry(2), compacted(3, 4, floor: 5), entry(5)]
}

test "a floor that was announced outside the pages counts" {
  cursor = Cursor.start(1).with_floor(100).with_floor(7)
  expect check_page(cursor, page_of([100])).events == [compacted(1, 99, floor: 100), entry(100)]
}

test "a page that breaks several promises gets a warning for each" {
  expect check_page(Cursor.start(4), page_of([4, 3, 4, 1, 4])).events
    == [warning(:rewound(1, 3)), warning(:out_of_order), warning(:repeated(4)), entry(4)]
}

test "a feed may end just below its floor" {
  batch = check_page(Cursor.start(1), page_of([1, 2], floor: 3, has_more: false))
  expect batch.events == [entry(1), entry(2)] and batch.cursor.floor == 3
}

test "a floor past the end doesn't make the reader skip real entries" {
  expect events_of([page_of([1], floor: 1000, has_more: false), page_of([2])])
    == [entry(1), shortfall(2, 999), entry(2)]
}

test "a floor past the end doesn't excuse what was missing by then" {
  expect events_of([page_of([1], floor: 5, has_more: false), page_of([5], floor: 5)])
    == [entry(1), shortfall(2, 4), gap(2, 4, late_floor: 5), entry(5)]
}

test "an earlier floor still counts after the feed has ended below it" {
  expect events_of([page_of([1], floor: 5), page_of([], has_more: false), page_of([5])])
    == [entry(1), shortfall(2, 4, is_compaction: true), compacted(2, 4, floor: 5), entry(5)]
}

test "a shortfall that's only partly below an earlier floor isn't compaction" {
  expect events_of([page_of([1], floor: 5), page_of([], floor: 6, has_more: false)])
    == [entry(1), shortfall(2, 5)]
}

test "a shortfall is reported at each read, less the entries that have turned up" {
  pages = [page_of([], 5, false), page_of([], 5, false), page_of([1, 2], 5, false)]
  expect events_of(pages) == [shortfall(1, 4), shortfall(1, 4), entry(1), entry(2), shortfall(3, 4)]
}

test "a refused floor isn't believed when it's given again, or another is" {
  ended = page_of([1], floor: 5, has_more: false)
  expect events_of([ended, page_of([], floor: each(5, 9)), page_of([5], floor: 5)])
    == [entry(1), shortfall(2, 4), gap(2, 4, late_floor: 5), entry(5)]
  expect events_of([ended, page_of([], floor: 4), page_of([4])])
    == [entry(1), shortfall(2, 4), gap(2, 3), entry(4)]
}

test "a floor stays refused when only some of the numbers below it turn up" {
  ended = page_of([1], floor: 5, has_more: false)
  expect events_of([ended, page_of([2, 3], floor: 5), page_of([5])])
    == [entry(1), shortfall(2, 4), entry(2), entry(3), gap(4, 4), entry(5)]
}

test "a lower floor that's refused doesn't replace a higher one" {
  ended = [page_of([1], floor: 9, has_more: false), page_of([], floor: 3, has_more: false)]
  expect events_of(ended + [page_of([2], floor: 9), page_of([9])]).last_items(2)
    == [gap(3, 8), entry(9)]
}

test "a floor stays refused after a change of token, or a lower floor from outside" {
  refused = check_page(Cursor.start(1), page_of([1], floor: 5, has_more: false)).cursor
  cursor =
    check_page(each(refused.with_token(none), refused.with_floor(3)), page_of([], floor: 5)).cursor
  expect check_page(cursor, page_of([5])).events == [gap(2, 4), entry(5)]
}

test "floors count again once the cursor has reached the refused one" {
  ended = page_of([1], floor: 5, has_more: false)
  expect events_of([ended, page_of([4], floor: 9), page_of([9])]).last_items(2)
    == [compacted(5, 8, floor: 9), entry(9)]
}

test "a floor that was in time isn't refused when the feed ends below it" {
  ended = page_of([], floor: 5, has_more: false)
  expect events_of([page_of([1], floor: 5), ended, page_of([], floor: 9), page_of([9])])
    == [entry(1), shortfall(2, 4, is_compaction: true), compacted(2, 8, floor: 9), entry(9)]
}

test "a caller can vouch for a floor that was refused" {
  cursor = check_page(Cursor.start(1), page_of([1], floor: 5, has_more: false)).cursor.with_floor(5)
  expect check_page(cursor, page_of([5])).events == [compacted(2, 4, floor: 5), entry(5)]
}

test "a page is cut at the last entry that the limit allows, and is asked for again" {
  page = page_of([1, 3, 5], has_more: false)
  cut = check_page(Cursor.start(1).with_token("this"), page, limit: 2)
  expect cut.events == [entry(1), gap(2, 2), entry(3)] and cut.has_more
  expect cut.cursor.position == 3 and cut.cursor.token == "this"
  expect check_page(cut.cursor, page).events == [gap(4, 4), entry(5)]
}

test "a page with no number above the last entry allowed isn't cut" {
  page = page_of([2, 1, 2], floor: 5, has_more: each(true, false))
  expect check_page(Cursor.start(1), page, limit: each(2, 3, Int.max_value()))
    == check_page(Cursor.start(1), page)
}

// Returns the events of these pages, read in turn after a page that a limit of 1 has cut.
fn events_after_cut(
  cut: Page<Text>,
  pages: [Page<Text>],
  is_accepted: Bool = true,
) -> List<Event<Text>> {
  start = Cursor.start(1)
  first = check_page(start, cut, limit: 1)
  events_of(pages, if is_accepted { first.cursor } else { start.with_losses(first) })
}

test "a cut page's floor doesn't excuse its own hole when it's read again" {
  page = page_of([1, 3], floor: 3)
  expect events_after_cut(page, [page]) == [gap(2, 2, late_floor: 3), entry(3)]
}

test "a cut page's floor doesn't excuse its own shortfall when it's read again" {
  page = page_of([1, 2], floor: 5, has_more: false)
  ended = page_of([], floor: 5, has_more: false)
  expect events_after_cut(page, [page, ended]) == [entry(2), shortfall(3, 4), shortfall(3, 4)]
}

test "no later floor excuses a hole past a cut, even if the batch was refused" {
  pages = [page_of([1, 2], floor: 4), page_of([4])]
  expect events_after_cut(page_of([1, 2, 4]), pages, is_accepted: each(true, false)).last_items(2)
    == [gap(3, 3), entry(4)]
}

test "a cut page's floor counts if its holes are all above that floor" {
  expect events_after_cut(page_of([1, 2, 3, 5], floor: 4), [page_of([3, 5], floor: 5)])
    == [compacted(2, 2, floor: 4), entry(3), gap(4, 4, late_floor: 5), entry(5)]
}

test "a cut page's floor counts if its holes were excused already" {
  cut = check_page(Cursor.start(1).with_floor(3), page_of([1, 3, 4], floor: 4), limit: 1)
  expect check_page(cut.cursor, page_of([4])).events == [compacted(2, 3, floor: 4), entry(4)]
}

test "a page can be cut before the largest Int" {
  top = Int.max_value()
  page = page_of([1, top], floor: top, has_more: false)
  expect events_after_cut(page, [page]) == [gap(2, top - 1, late_floor: top), entry(top)]
}
