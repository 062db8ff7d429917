// A reader with patience, whose cursor is saved and restored between reads.
import change_feed { Batch, Cursor, Entry, Event, Feed, Page, ScriptedFeed, catch_up }
import json

// Its cursor is only ever kept as it's saved.
type Reader { saved: Text, asked: List<Text?> = [] }

data Refused {}

fn Reader.new(patience: Int) -> Reader {
  Reader { saved: json.encode(Cursor.start(1).with_patience(patience)) }
}

fn Reader.cursor(self) -> Cursor { json.decode<Cursor>(@saved) }

fn page(numbers: [Int], floor: Int = 0, has_more: Bool = false, next: Str = "next") -> Page<Int> {
  entries = numbers.map(sequence => Entry<Int> { sequence, change: sequence })
  Page { entries, next_token: next, has_more, floor }
}

fn describe(event: Event<Int>) -> Text {
  match event {
    :entry(entry) => "{entry.sequence}"
    :gap(gap) => if gap.late_floor is some(floor) {
      "gap {gap.first}-{gap.last} despite {floor}"
    } else {
      "gap {gap.first}-{gap.last}"
    }
    :compacted(range) => "compacted {range.first}-{range.last} below {range.floor}"
    :shortfall(range) => "short of {range.first}-{range.last}"
    :waiting(hole) => "waiting {hole.first}-{hole.last}"
    :warning(warning) => "{warning}"
  }
}

// Describes the events of each batch, and then how `catch_up` failed, if it did.
fn Reader.catch_up(edit self, is_accepted: Bool = true) -> Text {
  var cursor = @cursor(), told = List<Text>()
  catch_up(edit cursor, (batch: Batch<Int>) => {
    told.append(batch.events.map(describe))
    if not is_accepted { fail Refused {} }
  }) catch e {
    told.push(if e is Refused {} { "refused" } else { "failed" })
  }

  @saved = json.encode(cursor)
  told.join(", ")
}

fn Reader.read(edit self, pages: [Page<Int>], is_accepted: Bool = true) -> Text {
  with Feed = ScriptedFeed<Int> { pages } {
    told = @catch_up(is_accepted)
    @asked.extend(Feed.asked)
    told
  }
}

test "a hole is waited for as many times as the patience, and is then a gap" {
  patience = each(0..4)
  var reader = Reader(patience)
  for _ in 0..patience {
    expect reader.read([page([3], has_more: true)]) == "waiting 1-2"
  }

  expect reader.read([page([3])]) == "gap 1-2, 3"
  expect reader.asked == List.filled(patience + 1, none)
}

test "a batch that waits has the page's warnings, and only the events before the hole" {
  expect Reader(1).read([page([6, 2, 4, 6], floor: 2)])
    == "out_of_order, repeated(6), gap 1-1 despite 2, 2, waiting 3-3"
}

test "compaction, and a gap with a late floor, are reported at once" {
  expect Reader(3).read([page([1], floor: 4, has_more: true), page([4, 7], floor: 7)])
    == "1, compacted 2-3 below 4, 4, gap 5-6 despite 7, 7"
}

test "a shortfall is reported at once, and doesn't count as a wait" {
  var reader = Reader(1)
  expect reader.read([page([], floor: 3)]) == "short of 1-2"
  expect reader.read([page([3])]) == "waiting 1-2"
}

test "a change of token or patience keeps the count" {
  var reader = Reader(5)
  expect reader.read([page([2])]) == "waiting 1-1"
  reader.saved = json.encode(reader.cursor().with_token("other").with_patience(2))
  expect reader.read([page([2])]) == "waiting 1-1"
  expect reader.read([page([2])]) == "gap 1-1, 2"
}

test "it can wait for the number before the largest Int, with the largest patience" {
  top = Int.max_value()
  var reader = Reader(top)
  for _ in 0..2 { expect reader.read([page([top])]) == "waiting 1-{top - 1}" }
}
