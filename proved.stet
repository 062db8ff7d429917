// Laws about a whole series of pages. This file is only here for its proofs, and users can't import
// it.
import bytes
import json
import ./change_feed { Cursor, Entry, Event, Page, Sequence, check_page }

pub proof fn a_saved_cursor_reads_back(cursor: Cursor) {
  claim json.try_decode<Cursor>(json.encode(cursor)) == cursor
  claim bytes.try_decode<Cursor>(bytes.encode(cursor)) == cursor
}

// What can happen to a reader between one page and the next.
pub type Step = read(Page<Int>) | resume | change_token(Text?) | learn_floor(Sequence)

// Returns the numbers of all the entries that are delivered, whatever the producer sends.
pub fn delivered_over(start: Cursor, steps: [Step]) -> List<Int> {
  // They strictly increase, so none comes twice, and none is from before the first cursor.
  claim every j in 0..result.size {
    every i in 0..j { result[i] < result[j] }
  }

  claim every number in result { number > start.position }

  var cursor = start, delivered = List<Int>()
  for step in steps {
    invariant cursor.position >= start.position
    invariant every number in delivered { start.position < number <= cursor.position }

    match step {
      :read(page) => {
        batch = check_page(cursor, page)
        for at, event in batch.events {
          invariant every k in at..batch.events.size {
            if batch.events[k] is :entry(later) {
              every number in delivered { number < later.sequence }
            }
          }

          if event is :entry(entry) { delivered.push(entry.sequence) }
        }

        cursor = batch.cursor
      }
      :resume => cursor = resumed(cursor)
      :change_token(token) => cursor = cursor.with_token(token)
      :learn_floor(floor) => cursor = cursor.with_floor(floor)
    }
  }

  delivered
}

// Returns the events of a page that's read after some earlier ones, with a resume after each.
pub fn events_after(first: Sequence, earlier: [Page<Int>], page: Page<Int>) -> List<Event<Int>> {
  // A loss is never excused unless one of the earlier pages had a floor above all of it.
  claim every event in result {
    if event is :compacted(range) {
      any announcement in earlier { range.last < announcement.floor }
    }
  }

  // An entry that's on the page is never called missing.
  claim every event in result {
    every entry in page.entries {
      match event {
        :gap(gap) => not (gap.first <= entry.sequence <= gap.last)
        :compacted(range) => not (range.first <= entry.sequence <= range.last)
        :entry(_) | :warning(_) => true
      }
    }
  }

  var cursor = Cursor.start(first)
  for announcement in earlier {
    invariant cursor.floor == 0 or any other in earlier { other.floor == cursor.floor }

    cursor = resumed(check_page(cursor, announcement).cursor)
  }

  check_page(cursor, page).events
}

fn resumed(cursor: Cursor) -> Cursor {
  claim result == cursor

  json.try_decode<Cursor>(json.encode(cursor)) else panic("a saved cursor reads back")
}
