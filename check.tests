// Returns the events of these pages, read in turn from the start of a feed that begins at 1.
fn events_of(pages: [Page<Text>]) -> List<Event<Text>> {
  var cursor = Cursor.start(1), events = List<Event<Text>>()
  for page in pages {
    batch = check_page(cursor, page)
    events.extend(batch.events)
    cursor = batch.cursor
  }

  events
}

test "an honest page is handed over, and moves the cursor" {
  batch = check_page(Cursor.start(1), page_of([1, 2]))
  expect batch.events == [entry(1), entry(2)]
  expect batch.cursor.position == 2 and batch.cursor.token == "next" and batch.has_more
}

test "an empty page moves only the token" {
  batch = check_page(Cursor.start(5), page_of([]))
  expect batch.events.is_empty() and batch.cursor.position == 4 and batch.cursor.token == "next"
}

test "a gap has its exact range, at the start, inside a page or between pages" {
  expect events_of([page_of([3, 5]), page_of([9])])
    == [gap(1, 2), entry(3), gap(4, 4), entry(5), gap(6, 8), entry(9)]
}

test "numbers can run from 0 to the largest Int" {
  top = Int.max_value()
  batch = check_page(Cursor.start(0), page_of([0, top]))
  expect batch.events == [entry(0), gap(1, top - 1), entry(top)]
  expect check_page(batch.cursor, page_of([])).cursor.position == top
}

test "a page that's out of order is put in order" {
  expect events_of([page_of([1, 3, 2])]) == [entry(1), entry(2), entry(3)]
}

test "of two entries with one number, the first is delivered" {
  var page = page_of([1, 1, 2])
  page.entries[1].change = "an impostor"
  expect events_of([page]) == [entry(1), entry(2)]
}

test "entries behind the cursor aren't delivered again" {
  expect events_of([page_of([1, 2]), page_of([1, 2, 3])]) == [entry(1), entry(2), entry(3)]
}

test "an entry that comes after its gap was reported isn't delivered out of order" {
  expect events_of([page_of([2]), page_of([1])]) == [gap(1, 1), entry(2)]
}
