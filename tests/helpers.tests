// Short ways to write a page and its events, and a reader that describes what it's given.
import change_feed {
  Batch, Compaction, Cursor, Entry, Event, Feed, Gap, Page, ScriptedFeed, Shortfall, Stalled,
  Warning, catch_up, catch_up_at_most, check_page,
}
import json

const default_token = "next"

// Each entry's change is its own number.
pub fn page(
  numbers: [Int],
  floor: Int = 0,
  has_more: Bool = true,
  next: Str = default_token,
) -> Page<Int> {
  entries = numbers.map(sequence => Entry<Int> { sequence, change: sequence })
  Page { entries, next_token: next, has_more, floor }
}

// Returns a page that says there's no more.
pub fn last_page(numbers: [Int], floor: Int = 0, next: Str = default_token) -> Page<Int> {
  page(numbers, floor, has_more: false, next: next)
}

pub fn entry(sequence: Int) -> Event<Int> { :entry(Entry { sequence, change: sequence }) }

pub fn gap(first: Int, last: Int, late_floor: Int? = none) -> Event<Int> {
  :gap(Gap { first, last, late_floor })
}

pub fn compacted(first: Int, last: Int, floor: Int) -> Event<Int> {
  :compacted(Compaction { first, last, floor })
}

pub fn shortfall(first: Int, last: Int, is_compaction: Bool = false) -> Event<Int> {
  :shortfall(Shortfall { first, last, is_compaction })
}

pub fn warning(warning: Warning) -> Event<Int> { :warning(warning) }

// Returns the events of these pages, read in turn from this cursor.
pub fn events_of(pages: [Page<Int>], start: Cursor = Cursor.start(1)) -> List<Event<Int>> {
  var cursor = start, events = List<Event<Int>>()
  for sent in pages {
    batch = check_page(cursor, sent)
    events.extend(batch.events)
    cursor = batch.cursor
  }

  events
}

pub fn describe<Change: Owned>(event: Event<Change>) -> Text {
  match event {
    :entry(entry) => "{entry.sequence}"
    :gap(gap) => if gap.late_floor is some(floor) {
      "gap {gap.first}-{gap.last} despite {floor}"
    } else {
      "gap {gap.first}-{gap.last}"
    }
    :compacted(range) => "compacted {range.first}-{range.last} below {range.floor}"
    :shortfall(range) => if range.is_compaction {
      "short of compacted {range.first}-{range.last}"
    } else {
      "short of {range.first}-{range.last}"
    }
    :waiting(hole) => "waiting {hole.first}-{hole.last}"
    :warning(warning) => "{warning}"
  }
}

// Each of its calls describes the events of each batch, and then how the call ended.
pub data Reader {
  // Its cursor is only ever kept as it's saved.
  saved: Text,
  // The token of each fetch that `read` has made.
  asked: List<Text?> = [],
}

pub data Refused {}

pub fn Reader.new(patience: Int = 0) -> Reader {
  Reader { saved: json.encode(Cursor.start(1).with_patience(patience)) }
}

pub fn Reader.cursor(self) -> Cursor { json.decode<Cursor>(@saved) }

pub fn Reader.save(edit self, cursor: Cursor) { @saved = json.encode(cursor) }

pub fn Reader.catch_up(edit self, is_accepted: Bool = true) -> Text { @call(none, is_accepted) }

pub fn Reader.catch_up_at_most(edit self, limit: Int, is_accepted: Bool = true) -> Text {
  @call(limit, is_accepted)
}

// Makes one call on just these pages. Each that wasn't given a next token gets one of its own.
pub fn Reader.read(
  edit self,
  take pages: List<Page<Int>>,
  limit: Int? = none,
  is_accepted: Bool = true,
) -> Text {
  token = @cursor().token else ""
  for at, edit sent in pages {
    if sent.next_token == default_token { sent.next_token = "{token}/{at}" }
  }

  with Feed = ScriptedFeed<Int> { pages } {
    told = @call(limit, is_accepted)
    @asked.extend(Feed.asked)
    told
  }
}

fn Reader.call(edit self, limit: Int?, is_accepted: Bool) -> Text {
  var cursor = @cursor(), told = List<Text>()
  ending = {
    has_more = if limit is some(most) {
      catch_up_at_most(
        edit cursor,
        most,
        (batch: Batch<Int>) => tell(edit told, batch, is_accepted),
      )
    } else {
      catch_up(edit cursor, (batch: Batch<Int>) => tell(edit told, batch, is_accepted))
      false
    }

    if has_more { "more" } else { "no more" }
  } catch e {
    match e {
      Refused(_) => "refused"
      Stalled(_) => "stalled"
      else => "failed"
    }
  }

  @save(cursor)
  "{told.join(", ")}; {ending}"
}

fn tell(edit told: List<Text>, batch: Batch<Int>, is_accepted: Bool) {
  told.append(batch.events.map(describe))
  if not is_accepted { fail Refused {} }
}
