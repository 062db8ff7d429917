// A reader with patience, whose cursor is saved and restored between reads.
import change_feed { FakeFeed, Feed }
import ./helpers { Reader, last_page, page }

test "a hole is waited for as many times as the patience, and is then a gap" {
  patience = each(0..4)
  var reader = Reader(patience)
  for _ in 0..patience { expect reader.read([page([3])]) == "waiting 1-2; no more" }

  expect reader.read([last_page([3])]) == "gap 1-2, 3; no more"
  expect reader.asked == List.filled(patience + 1, none)
}

test "a batch that waits has the page's warnings, and only the events before the hole" {
  expect Reader(1).read([last_page([6, 2, 4, 6], floor: 2)])
    == "out_of_order, repeated(6), gap 1-1 despite 2, 2, waiting 3-3; no more"
}

test "compaction, and a gap with a late floor, are reported at once" {
  expect Reader(3).read([page([1], floor: 4), last_page([4, 7], floor: 7)])
    == "1, compacted 2-3 below 4, 4, gap 5-6 despite 7, 7; no more"
}

test "a change of token or patience keeps the count" {
  var reader = Reader(5)
  expect reader.read([last_page([2])]) == "waiting 1-1; no more"
  reader.save(reader.cursor().with_token("other").with_patience(2))
  expect reader.read([last_page([2])]) == "waiting 1-1; no more"
  expect reader.read([last_page([2])]) == "gap 1-1, 2; no more"
}

test "it can wait for the number before the largest Int, with the largest patience" {
  top = Int.max_value()
  var reader = Reader(top)
  for _ in 0..2 {
    expect reader.read([last_page([top])]) == "waiting 1-{top - 1}; no more"
  }
}

test "an entry that turns up in time is delivered, and with no patience it's lost" {
  (patience, before, after) = each(
    (2, "1, 2, waiting 3-3; no more", "3, 4, 5; no more"),
    (0, "1, 2, gap 3-3, 4, 5; no more", "; no more"),
  )
  var reader = Reader(patience)
  with Feed = FakeFeed<Int>.new([1, 2, 3, 4, 5], page_size: 10) {
    Feed.hide(3)
    expect reader.catch_up() == before
    Feed.show(3)
    expect reader.catch_up() == after
  }
}

test "only accepted pages count, and holes that were seen together are given up together" {
  var reader = Reader(2)
  pages = [last_page([1, 3, 5])]
  expect reader.read(pages) == "1, waiting 2-2; no more"
  expect reader.read([]) == "; failed"
  expect reader.read(pages, is_accepted: false) == "waiting 2-2; refused"
  expect reader.read(pages) == "waiting 2-2; no more"
  expect reader.read(pages) == "gap 2-2, 3, gap 4-4, 5; no more"
  expect reader.asked == [none, none, none, none, none]
}

test "a wait ends when the patience is set to 0" {
  var reader = Reader(2)
  expect reader.read([last_page([1, 3, 5])]) == "1, waiting 2-2; no more"
  reader.save(reader.cursor().with_patience(0))
  expect reader.read([last_page([1, 3, 5])]) == "gap 2-2, 3, gap 4-4, 5; no more"
}

test "a newer hole gets its own wait" {
  var reader = Reader(1)
  expect reader.read([last_page([1, 3])]) == "1, waiting 2-2; no more"
  expect reader.read([last_page([1, 3, 4, 6])]) == "gap 2-2, 3, 4, waiting 5-5; no more"
  expect reader.read([last_page([1, 3, 4, 5, 6])]) == "5, 6; no more"
}

test "the count outlasts a lagging replica, and a hole that's partly filled" {
  var reader = Reader(2)
  expect reader.read([last_page([1, 5])]) == "1, waiting 2-4; no more"
  expect reader.read([last_page([1], next: "a")]) == "; no more"
  expect reader.read([last_page([2, 5])]) == "2, waiting 3-4; no more"
  expect reader.read([last_page([2, 5])]) == "gap 3-4, 5; no more"
  expect reader.asked == [none, none, "a", "a"]
}

test "a page that moves on without waiting wipes the count, so a wild number is forgotten" {
  var reader = Reader(1)
  expect reader.read([page([1, 2, 9000000])]) == "1, 2, waiting 3-8999999; no more"
  expect reader.asked == [none]
  expect reader.read([last_page([1, 2, 3])]) == "3; no more"
  expect reader.read([last_page([5])]) == "waiting 4-4; no more"
}

test "a rewind to before the page that's asked for again is warned of" {
  var reader = Reader(2)
  expect reader.read([page([1, 2], next: "a"), last_page([3, 5], next: "b")])
    == "1, 2, 3, waiting 4-4; no more"
  expect reader.read([last_page([2, 3, 4, 5])]) == "rewound(2, 2), 4, 5; no more"
  expect reader.asked == [none, "a", "a"]
}

test "numbers that come again over several pages get no warning, unless they come once more" {
  var reader = Reader(2)
  expect reader.read([last_page([1, 2, 3, 5])]) == "1, 2, 3, waiting 4-4; no more"
  expect reader.read([page([]), last_page([1], next: "a")]) == "; no more"
  expect reader.read([last_page([1, 2], next: "b")]) == "rewound(1, 1); no more"
  expect reader.read([last_page([3, 4, 5])]) == "4, 5; no more"
  expect reader.read([last_page([3, 4, 5])]) == "rewound(3, 5); no more"
}

test "numbers that come again because the program changed the token are warned of" {
  (token, expected) = each(("other", "rewound(1, 1), 2, 3; no more"), ("same", "2, 3; no more"))
  var reader = Reader(1)
  expect reader.read([page([], next: "same"), last_page([1, 3])]) == "1, waiting 2-2; no more"
  reader.save(reader.cursor().with_token(token))
  expect reader.read([last_page([1, 2, 3])]) == expected
}

test "an entry behind a hole that has vanished by the next read is missing like any other" {
  var reader = Reader(1)
  expect reader.read([last_page([1, 3, 4])]) == "1, waiting 2-2; no more"
  expect reader.read([last_page([1, 2, 4])]) == "2, gap 3-3, 4; no more"
}

test "waiting can't help once the token has passed the hole" {
  var reader = Reader(1)
  with Feed = FakeFeed<Int>.new([1, 2, 3]) {
    Feed.script([:honest, :skip(1)])
    expect reader.catch_up() == "1, 2; no more"
    Feed.append(4)
    expect reader.catch_up() == "waiting 3-3; no more"
    expect reader.catch_up() == "gap 3-3, 4; no more"
  }
}

test "waiting never looks at the next page" {
  var reader = Reader(2)
  pages = [page([1, 2, 4], next: "second"), last_page([3, 5])]
  expect reader.read(pages) == "1, 2, waiting 3-3; no more"
  expect reader.read(pages) == "waiting 3-3; no more"
  expect reader.asked == [none, none]
  expect reader.read(pages) == "gap 3-3, 4, rewound(3, 3), 5; no more"
  expect reader.asked == [none, none, none, "second"]
}

test "a floor that counts turns waiting off below it, though the producer still has the entry" {
  var reader = Reader(5)
  with Feed = FakeFeed<Int>.new([1, 2, 3, 4, 5]) {
    Feed.announce_floor(4)
    Feed.hide(3)
    expect reader.catch_up() == "1, 2, compacted 3-3 below 4, 4, 5; no more"
    Feed.show(3)
    expect reader.catch_up() == "; no more"
  }
}

// Before each poll, the producer commits ten entries. One in fifty is one or two polls late.
test "of 10,000 entries that are at most two polls late, a patience of 2 loses none" {
  var reader = Reader(2), told = List<Text>(), due = List<(Int, Int)>()
  with Feed = FakeFeed<Int>.new([], page_size: each(3, 100)) {
    for poll in 0..1_003 {
      for number in 10 * poll + 1..=min(10 * poll + 10, 10_000) {
        Feed.append(number)
        if number % 50 == number / 50 % 50 {
          Feed.hide(number)
          due.push((poll + 1 + number / 100 % 2, number))
        }
      }

      for (when, number) in due {
        if when == poll { Feed.show(number) }
      }

      (events, ending) = reader.catch_up().cut_text("; ")
      expect ending == "no more"
      for word in events.split_text(", ") { told.push(word) }
    }
  }

  expect told.any(word => word.starts_with("waiting"))
  expect told.filter(word => not word.is_empty() and not word.starts_with("waiting"))
    == List.filled_by(10_000, at => "{at + 1}")
}

test "no floor counts until the cursor has passed every hole of a page that waited" {
  var reader = Reader(3)
  expect reader.read([last_page([1, 3, 5])]) == "1, waiting 2-2; no more"
  expect reader.read([page([1, 2, 3], floor: 5), last_page([5], floor: 5)])
    == "2, 3, gap 4-4 despite 5, 5; no more"
}

test "the same goes for a page that waited and was refused" {
  var reader = Reader(3)
  expect reader.read([last_page([1, 3, 5])], is_accepted: false) == "1, waiting 2-2; refused"
  expect reader.read([page([1, 2, 3], floor: 5), last_page([5], floor: 5)])
    == "1, 2, 3, gap 4-4 despite 5, 5; no more"
}

test "a floor counts again on the page that fills the last hole" {
  var reader = Reader(3)
  _ = reader.read([last_page([2, 4, 5, 6])], is_accepted: each(true, false))
  expect reader.read([page([1, 2, 3], floor: 7), last_page([7])])
    == "1, 2, 3, compacted 4-6 below 7, 7; no more"
}

test "the floor of a page that waits doesn't count" {
  var reader = Reader(1)
  expect reader.read([last_page([1, 5], floor: 4)]) == "1, waiting 2-4; no more"
  expect reader.read([last_page([1, 4, 5])]) == "gap 2-3, 4, 5; no more"
}

test "a floor from before the wait excuses what's left of a hole, if all of that is below it" {
  var reader = Reader(2)
  expect reader.read([page([1], floor: 4), last_page([5])]) == "1, waiting 2-4; no more"
  expect reader.read([last_page([4, 5])]) == "compacted 2-3 below 4, 4, 5; no more"
}
