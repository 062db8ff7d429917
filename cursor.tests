import bytes
import json
import ./tests/helpers { compacted, entry, events_of, gap, last_page, page, shortfall, warning }

test "a cursor reads back as it was saved" (cursor: Cursor) {
  expect json.decode<Cursor>(json.encode(cursor)) == cursor
  expect bytes.try_decode<Cursor>(bytes.encode(cursor)) == cursor
}

// Users have these on disk, so a later version has to go on reading them.
test "a saved cursor keeps its token, its position and its floor" {
  saved = `{"token":"next","position":2,"floor":5}`
  expect json.encode(check_page(Cursor.start(1), page([1, 2], floor: 5)).cursor) == saved
  expect check_page(json.decode<Cursor>(saved), page([2, 5])).events
    == [warning(:rewound(2, 2)), compacted(3, 4, floor: 5), entry(5)]
}

test "a saved cursor keeps its losses, and its shortfall" {
  saved = `{"token":"next","position":1,"floor":0,"refused_floor":5,"shortfall_floor":5}`
  ended = last_page([1], floor: 5)
  expect json.encode(check_page(Cursor.start(1), ended).cursor) == saved
  expect check_page(json.decode<Cursor>(saved), page([], floor: 5)).cursor.floor == 0
  expect check_page(json.decode<Cursor>(saved), last_page([])).events == [shortfall(2, 4)]
}

test "a cursor that was saved before it kept a shortfall still doesn't count that floor" {
  cursor = json.decode<Cursor>(`{"token":"next","position":1,"floor":0,"refused_floor":5}`)
  expect check_page(cursor, page([], floor: 5)).cursor.floor == 0
  expect check_page(cursor, last_page([])).events.is_empty()
}

test "a saved cursor keeps its patience, and its wait" {
  saved = `{"position":1,"floor":0,"refused_floor":3,"patience":1,"seen_ahead":[3],"token_position":0,"highest_seen":3}`
  expect json.encode(check_page(Cursor.start(1).with_patience(1), page([1, 3])).cursor) == saved
  expect check_page(json.decode<Cursor>(saved), page([1, 3])).events == [gap(2, 2), entry(3)]
}

test "a cursor that was saved before it kept its highest number goes by its wait" {
  cursor = json.decode<Cursor>(
    `{"position":1,"floor":0,"refused_floor":3,"patience":1,"seen_ahead":[3],"token_position":0}`
  )
  saved: List<u8> = [
    135, 9, 105, 214, 117, 75, 126, 227, 136, 211, 150, 250, 180, 69, 221, 3, 0, 224, 1, 65, 3, 0,
    1,
  ]
  expect bytes.try_decode<Cursor>(saved) == cursor
  expect check_page(cursor, page([1, 3])).events == [gap(2, 2), entry(3)]

  pages = [page([2]), last_page([]), page([], floor: 4), page([4], floor: 4)]
  expect events_of(pages, cursor) == [entry(2), gap(3, 3, late_floor: 4), entry(4)]
}

test "of a refused batch, the cursor keeps just its highest number and its unexcused losses" {
  start = Cursor.start(1).with_floor(4)
  (sent, expected) = each(
    (last_page([]), copy start),
    (page([1, 1], floor: 9), Cursor { ..start, highest_seen: 1 }),
    (page([4]), Cursor { ..start, highest_seen: 4 }),
    (page([1, 6, 8, 9]), Cursor { ..start, highest_seen: 9, refused_floor: 8 }),
    (
      last_page([1], floor: 8),
      Cursor { ..start, highest_seen: 1, refused_floor: 8, shortfall_floor: 8 },
    ),
  )

  expect start.with_losses(check_page(start, sent)) == expected
}

test "a cursor that was saved as bytes before it marked its losses still reads" {
  saved: List<u8> = [131, 75, 126, 250, 180, 69, 221, 68, 110, 101, 120, 116, 5, 2]
  expect bytes.try_decode<Cursor>(saved) == Cursor { token: "next", position: 2, floor: 5 }
}

test "a cursor that was saved before it had a patience has none" {
  expected = Cursor { token: "next", position: 1, floor: 0, refused_floor: 5, patience: 0 }
  saved: List<u8> = [132, 9, 105, 75, 126, 250, 180, 69, 221, 5, 68, 110, 101, 120, 116, 0, 1]
  expect bytes.try_decode<Cursor>(saved) == expected
  expect json.decode<Cursor>(`{"token":"next","position":1,"floor":0,"refused_floor":5}`)
    == expected
}

test "a damaged cursor is refused, and isn't taken for the start" {
  saved = each(`{}`, `{"token":"next","floor":0}`, `{"position":-2,"floor":0}`, `{"position":2`)
  expect json.decode<Cursor>(saved) fails json.Error { .. }
}

test "a cursor with a patience below 0, or a token that's ahead of its position, is refused" {
  field = each(`"patience":-1`, `"token_position":3`)
  expect json.decode<Cursor>(`{"position":2,"floor":0,` + field + `}`) fails json.Error { .. }
}
