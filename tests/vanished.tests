// An entry that a page had, and that the feed then ends without before it's delivered.
import ./helpers { Reader, last_page, page }

// The producer announces a floor of 4, and only then shows that 3 is missing.
fn Reader.read_past_floor(edit self) -> Text {
  @read([page([], floor: 4), last_page([4], floor: 4)])
}

test "an entry past a cut that's gone when the feed ends isn't excused by a later floor" {
  (has_more, second, third) = each(
    (false, "; no more", "gap 3-3 despite 4, 4; no more"),
    (true, "; failed", "compacted 3-3 below 4, 4; no more"),  // There's no page after it.
  )

  var reader = Reader()
  expect reader.read([last_page([1, 2, 3])], limit: 2) == "1, 2; more"
  expect reader.read([page([1, 2], has_more: has_more)]) == second
  expect reader.read_past_floor() == third
}

test "an entry behind a wait that's gone when the feed ends isn't excused by a later floor" {
  var reader = Reader(2)
  expect reader.read([last_page([1, 3])]) == "1, waiting 2-2; no more"
  expect reader.read([last_page([1, 2])]) == "2; no more"
  expect reader.read_past_floor() == "gap 3-3 despite 4, 4; no more"
}

test "an entry of a refused batch that's gone when the feed ends isn't excused by a later floor" {
  var reader = Reader()
  expect reader.read([last_page([1, 2, 3])], is_accepted: false) == "1, 2, 3; refused"
  expect reader.read([last_page([1, 2])]) == "1, 2; no more"
  expect reader.read_past_floor() == "gap 3-3 despite 4, 4; no more"
}

test "the page that ends the feed without it may itself be cut, wait or be refused" {
  (numbers, limit, is_accepted, told) = each<(List<Int>, Int?, Bool, Text)>(
    ([2, 3], 1, true, "2; more"),
    ([3], none, true, "waiting 2-2; no more"),
    ([2, 3], none, false, "2, 3; refused"),
  )

  var reader = Reader(1)
  expect reader.read([last_page([1, 2, 3, 4])], limit: 1) == "1; more"
  expect reader.read([last_page(numbers)], limit, is_accepted) == told
  expect reader.read([page([2, 3], floor: 5), last_page([5], floor: 5)])
    .ends_with("3, gap 4-4 despite 5, 5; no more")
}

test "a floor that counted before the entry vanished still excuses it, and so may a higher one" {
  var reader = Reader()
  expect reader.read([last_page([1, 2, 3], floor: 4)], limit: 2) == "1, 2; more"
  expect reader.read([last_page([1, 2])]) == "short of compacted 3-3; no more"
  expect reader.read([page([], floor: 6), last_page([6])]) == "compacted 3-5 below 6, 6; no more"
}

test "the floor of a page that shows an entry has vanished doesn't count, at the first try or later" {
  var reader = Reader()
  expect reader.read([last_page([1, 2, 3])], limit: 1) == "1; more"
  var retried = copy reader
  expect retried.read([last_page([2], floor: 3)], is_accepted: false) == "2; refused"
  expect retried.read([last_page([2], floor: 3)]) == reader.read([last_page([2], floor: 3)])
  expect retried.saved == reader.saved and reader.cursor().floor == 0
}

test "a cut page's floor counts below an entry that the page shows has vanished" {
  var reader = Reader()
  expect reader.read([last_page([1, 2, 3, 4, 5])], limit: 1) == "1; more"
  expect reader.read([last_page([2, 3, 4], floor: 4)], limit: 1) == "2; more"
  expect reader.read([last_page([4])]) == "compacted 3-3 below 4, 4; no more"
  expect reader.read([page([], floor: 6), last_page([6], floor: 6)])
    == "gap 5-5 despite 6, 6; no more"
}

test "the entry that vanishes may have the largest Int" {
  top = Int.max_value()
  var reader = Reader()
  expect reader.read([last_page([1, top])], limit: 1) == "1; more"
  expect reader.read([last_page([top - 1])]) == "gap 2-{top - 2}, {top - 1}; no more"
  expect reader.read([last_page([top], floor: top)]) == "{top}; no more"
}
