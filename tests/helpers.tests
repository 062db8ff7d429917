// Short ways to write a page and its events, and a reader that describes what it's given.
import change_feed { Batch, Cursor, Entry, Event, Page, Stalled, catch_up, catch_up_at_most }
import json

pub fn page(
  numbers: [Int],
  floor: Int = 0,
  has_more: Bool = false,
  next: Str = "next",
) -> Page<Int> {
  entries = numbers.map(sequence => Entry<Int> { sequence, change: sequence })
  Page { entries, next_token: next, has_more, floor }
}

pub fn describe(event: Event<Int>) -> Text {
  match event {
    :entry(entry) => "{entry.sequence}"
    :gap(gap) => if gap.late_floor is some(floor) {
      "gap {gap.first}-{gap.last} despite {floor}"
    } else {
      "gap {gap.first}-{gap.last}"
    }
    :compacted(range) => "compacted {range.first}-{range.last} below {range.floor}"
    :shortfall(range) => if range.is_compaction {
      "short of compacted {range.first}-{range.last}"
    } else {
      "short of {range.first}-{range.last}"
    }
    :waiting(hole) => "waiting {hole.first}-{hole.last}"
    :warning(warning) => "{warning}"
  }
}

// Its cursor is only ever kept as it's saved.
pub data Reader { saved: Text }

data Refused {}

pub fn Reader.new(patience: Int = 0) -> Reader {
  Reader { saved: json.encode(Cursor.start(1).with_patience(patience)) }
}

pub fn Reader.cursor(self) -> Cursor { json.decode<Cursor>(@saved) }

// Describes the events of each batch, and then how the call ended.
pub fn Reader.take_up_to(edit self, limit: Int?, is_accepted: Bool = true) -> Text {
  var cursor = @cursor(), told = List<Text>()
  ending = {
    has_more = if limit is some(most) {
      catch_up_at_most(
        edit cursor,
        most,
        (batch: Batch<Int>) => tell(edit told, batch, is_accepted),
      )
    } else {
      catch_up(edit cursor, (batch: Batch<Int>) => tell(edit told, batch, is_accepted))
      false
    }

    if has_more { "more" } else { "no more" }
  } catch e {
    match e {
      Refused(_) => "refused"
      Stalled(_) => "stalled"
      else => "failed"
    }
  }

  @saved = json.encode(cursor)
  "{told.join(", ")}; {ending}"
}

fn tell(edit told: List<Text>, batch: Batch<Int>, is_accepted: Bool) {
  told.append(batch.events.map(describe))
  if not is_accepted { fail Refused {} }
}
