// The order of a page's entries, its gaps, and the floors that excuse them.
import ./tests/helpers { Reader, compacted, entry, events_of, gap, last_page, page, warning }

test "an honest page is handed over, and moves the cursor" {
  batch = check_page(Cursor.start(1), page([1, 2]))
  expect batch.events == [entry(1), entry(2)]
  expect batch.cursor.position == 2 and batch.cursor.token == "next" and batch.has_more
}

test "an empty page moves only the token" {
  batch = check_page(Cursor.start(5), page([]))
  expect batch.events.is_empty() and batch.cursor.position == 4 and batch.cursor.token == "next"
}

test "a gap has its exact range, at the start, inside a page or between pages" {
  expect events_of([page([3, 5]), page([9])])
    == [gap(1, 2), entry(3), gap(4, 4), entry(5), gap(6, 8), entry(9)]
}

test "numbers can run from 0 to the largest Int" {
  top = Int.max_value()
  batch = check_page(Cursor.start(0), page([0, top]))
  expect batch.events == [entry(0), gap(1, top - 1), entry(top)]
  expect check_page(batch.cursor, page([])).cursor.position == top
}

test "a page that's out of order is put in order" {
  expect events_of([page([1, 3, 2])]) == [warning(:out_of_order), entry(1), entry(2), entry(3)]
}

test "of two entries with one number, the first is delivered" {
  var sent = page([1, 1, 2])
  sent.entries[1].change = -1
  expect events_of([sent]) == [warning(:repeated(1)), entry(1), entry(2)]
}

// A sort that isn't stable often keeps the order of a short list anyway.
test "the first of each number is delivered on a large page too" {
  count = 5_000
  var sent = page(List.filled_by(2 * count, at => count - at % count))
  for edit second in sent.entries[count..] { second.change = -1 }
  expect events_of([sent]).filter(event => event is not :warning(_))
    == List.filled_by(count, at => entry(at + 1))
}

test "entries behind the cursor aren't delivered again" {
  expect events_of([page([1, 2]), page([1, 2, 3])])
    == [entry(1), entry(2), warning(:rewound(1, 2)), entry(3)]
}

test "an entry that comes after its gap was reported isn't delivered out of order" {
  expect events_of([page([2]), page([1])]) == [gap(1, 1), entry(2), warning(:rewound(1, 1))]
}

test "one wild number drops every later entry below it, with only a warning" {
  var reader = Reader()
  expect reader.read([last_page([1, 9000000])]) == "1, gap 2-8999999, 9000000; no more"
  expect reader.read([last_page([2, 3])]) == "rewound(2, 3); no more"
}

test "a range below a floor from an earlier page is compaction" {
  expect events_of([page([1], floor: 5), page([5], floor: 5)])
    == [entry(1), compacted(2, 4, floor: 5), entry(5)]
}

test "a range that reaches the floor is a gap, all of it" {
  expect events_of([page([1], floor: 5), page([6], floor: 5)]) == [entry(1), gap(2, 5), entry(6)]
}

test "a floor that comes with the hole is too late" {
  expect events_of([page([1]), page([5], floor: 5)])
    == [entry(1), gap(2, 4, late_floor: 5), entry(5)]
}

test "a floor that comes after the hole changes nothing" {
  expect events_of([page([1, 5]), page([6], floor: 5)]) == [entry(1), gap(2, 4), entry(5), entry(6)]
}

test "entries below the floor are delivered while they last" {
  expect events_of([page([1], floor: 5), page([2, 4, 5])])
    == [entry(1), entry(2), compacted(3, 3, floor: 5), entry(4), entry(5)]
}

test "a floor stands when later pages give a lower one" {
  expect events_of([page([1], floor: 5), page([2], floor: each(0, 3)), page([5])])
    == [entry(1), entry(2), compacted(3, 4, floor: 5), entry(5)]
}

test "a floor that was announced outside the pages counts" {
  cursor = Cursor.start(1).with_floor(100).with_floor(7)
  expect check_page(cursor, page([100])).events == [compacted(1, 99, floor: 100), entry(100)]
}

test "a page that breaks several promises gets a warning for each" {
  expect check_page(Cursor.start(4), page([4, 3, 4, 1, 4])).events
    == [warning(:rewound(1, 3)), warning(:out_of_order), warning(:repeated(4)), entry(4)]
}
