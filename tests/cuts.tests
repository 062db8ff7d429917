// A page that a limit cuts: what its batch has, and what's remembered when it's read again.
import change_feed { Cursor, Event, FakeFeed, Feed, Page, ScriptedFeed, check_page, read_page }
import ./helpers { Reader, compacted, describe, entry, events_of, gap, last_page, page, shortfall }

test "a page is cut at the last entry that the limit allows, and is asked for again" {
  sent = last_page([1, 3, 5])
  cut = check_page(Cursor.start(1).with_token("this"), sent, limit: 2)
  expect cut.events == [entry(1), gap(2, 2), entry(3)] and cut.has_more
  expect cut.cursor.position == 3 and cut.cursor.token == "this"
  expect check_page(cut.cursor, sent).events == [gap(4, 4), entry(5)]
}

test "a page with no number above the last entry allowed isn't cut" {
  sent = page([2, 1, 2], floor: 5, has_more: each(true, false))
  expect check_page(Cursor.start(1), sent, limit: each(2, 3, Int.max_value()))
    == check_page(Cursor.start(1), sent)
}

test "a page that's cut is asked for with the same token, until its last entry" {
  var reader = Reader()
  with Feed = ScriptedFeed<Int> { pages: List.filled(3, last_page([1, 2, 3], next: "a")) } {
    for told in ["1; more", "2; more", "3; no more"] { expect reader.catch_up_at_most(1) == told }
    expect Feed.asked == [none, none, none] and reader.cursor().token == "a"
  }
}

test "a cut batch has the whole page's warnings, and only entries count toward the limit" {
  var reader = Reader()
  with Feed = ScriptedFeed<Int> { pages: List.filled(2, last_page([2, 1, 1, 4, 5])) } {
    expect reader.catch_up_at_most(3) == "out_of_order, repeated(1), 1, 2, gap 3-3, 4; more"
    expect read_page<Int>(reader.cursor()).events.map(describe)
      == ["out_of_order", "repeated(1)", "5"]
  }
}

test "a hole just past the cut is left for the next call" {
  (patience, second) = each((0, "gap 3-3, 4; no more"), (1, "waiting 3-3; no more"))
  var reader = Reader(patience)
  with Feed = ScriptedFeed<Int> { pages: List.filled(2, last_page([1, 2, 4])) } {
    expect reader.catch_up_at_most(2) == "1, 2; more"
    expect reader.catch_up_at_most(2) == second
  }
}

test "a cut batch that's refused is given again" {
  var reader = Reader()
  with Feed = ScriptedFeed<Int> { pages: List.filled(2, last_page([1, 2, 3])) } {
    expect reader.catch_up_at_most(2, is_accepted: false) == "1, 2; refused"
    expect reader.catch_up_at_most(2) == "1, 2; more"
  }
}

test "a rewind to before the page that was cut is warned of"
    with Feed = FakeFeed<Int>.new([1, 2, 3, 4, 5], page_size: 2) {
  var reader = Reader()
  expect reader.catch_up_at_most(3) == "1, 2, 3; more"
  Feed.script([:rewind(1)])
  expect reader.catch_up_at_most(1) == "rewound(2, 2), 4; more"
}

test "a late entry on a page that's asked for again is dropped with no warning" {
  var reader = Reader()
  expect reader.read([last_page([1, 3, 4])], limit: 2) == "1, gap 2-2, 3; more"
  expect reader.read([last_page([1, 2, 3, 4])]) == "4; no more"
}

test "a cut page's floor excuses an entry that has vanished by the next read" {
  var reader = Reader()
  pages = [page([1, 2, 3], floor: 4), last_page([4, 5], floor: 4)]
  with Feed = ScriptedFeed<Int> { pages } {
    expect reader.catch_up_at_most(2) == "1, 2; more"
    expect reader.catch_up_at_most(2) == "compacted 3-3 below 4, 4, 5; no more"
  }
}

// Returns the events of these pages, read in turn after a page that a limit of 1 has cut.
fn events_after_cut(
  cut: Page<Int>,
  pages: [Page<Int>],
  is_accepted: Bool = true,
) -> List<Event<Int>> {
  start = Cursor.start(1)
  first = check_page(start, cut, limit: 1)
  events_of(pages, if is_accepted { first.cursor } else { start.with_losses(first) })
}

test "a cut page's floor doesn't excuse its own hole when it's read again" {
  sent = page([1, 3], floor: 3)
  expect events_after_cut(sent, [sent]) == [gap(2, 2, late_floor: 3), entry(3)]
}

test "a cut page's floor doesn't excuse its own shortfall when it's read again" {
  sent = last_page([1, 2], floor: 5)
  ended = last_page([], floor: 5)
  expect events_after_cut(sent, [sent, ended]) == [entry(2), shortfall(3, 4), shortfall(3, 4)]
}

test "no later floor excuses a hole past a cut, even if the batch was refused" {
  pages = [page([1, 2], floor: 4), page([4])]
  expect events_after_cut(page([1, 2, 4]), pages, is_accepted: each(true, false)).last_items(2)
    == [gap(3, 3), entry(4)]
}

test "a cut page's floor counts if its holes are all above that floor" {
  expect events_after_cut(page([1, 2, 3, 5], floor: 4), [page([3, 5], floor: 5)])
    == [compacted(2, 2, floor: 4), entry(3), gap(4, 4, late_floor: 5), entry(5)]
}

test "a cut page's floor counts if its holes were excused already" {
  cut = check_page(Cursor.start(1).with_floor(3), page([1, 3, 4], floor: 4), limit: 1)
  expect check_page(cut.cursor, page([4])).events == [compacted(2, 3, floor: 4), entry(4)]
}

test "a cut page's floor may not count the second time, if its batch was refused the first" {
  (is_refused_once, expected) = each(
    (false, "compacted 2-3 below 4, 4, gap 5-5, 6; no more"),
    (true, "gap 2-3, 4, gap 5-5, 6; no more"),
  )

  var reader = Reader()
  pages = [last_page([1, 2, 3, 4, 6], floor: 4)]
  if is_refused_once {
    expect reader.read(pages, limit: 1, is_accepted: false) == "1; refused"
  }

  expect reader.read(pages, limit: 1) == "1; more"
  expect reader.read([last_page([4, 6])]) == expected
}

test "a page can be cut before the largest Int" {
  top = Int.max_value()
  sent = last_page([1, top], floor: top)
  expect events_after_cut(sent, [sent]) == [gap(2, top - 1, late_floor: top), entry(top)]
}

test "a cut page doesn't add to the count, so a hole that it's the first to show gets its own wait" {
  var reader = Reader(1)
  with Feed = ScriptedFeed<Int> { pages: [last_page([2])] + List.filled(3, last_page([2, 4])) } {
    for told in ["waiting 1-1; no more", "gap 1-1, 2; more", "waiting 3-3; no more"] {
      expect reader.catch_up_at_most(1) == told
    }

    expect reader.catch_up_at_most(1) == "gap 3-3, 4; no more"
  }
}

test "holes that were seen together are given up together, though a limit cuts between them" {
  var reader = Reader(2)
  with Feed = ScriptedFeed<Int> { pages: List.filled(5, last_page([2, 4, 6])) } {
    for _ in 0..2 { expect reader.catch_up_at_most(1) == "waiting 1-1; no more" }
    for told in ["gap 1-1, 2; more", "gap 3-3, 4; more", "gap 5-5, 6; no more"] {
      expect reader.catch_up_at_most(1) == told
    }
  }
}

test "a page of 1,000 numbers with one in fifty rolled back is waited for twice, whatever the limit" {
  limit = each<Int?>(none, 100, 1)
  numbers = List.filled_by(1_000, at => at + 1).filter(number => number % 50 != 25)
  var reader = Reader(2), waits = 0
  while reader.cursor().position < 1_000 {
    if reader.read([last_page(numbers)], limit).contains("waiting") { waits += 1 }
  }

  expect waits == 2
}
