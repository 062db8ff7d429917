// Reads a feed that doesn't change to its end, in limited calls and with no limit.
import change_feed { Batch, Cursor, Event, Feed, catch_up, catch_up_at_most }
import json
import random
import ./helpers { last_page, page }

type Number = Int where 0 <= it <= 20
type Few = Int where 0 <= it <= 2
type Small = Int where 1 <= it <= 5

data Sent { numbers: List<Number>, floor: Number }

// A token is the index of its page. The last page leads to itself.
type FixedFeed { pages: List<Sent> }

FixedFeed is Feed<Int> {
  fn fetch(self, token: Str?) -> Feed.fetch<Int> {
    at = (token else "0").to_int() else return :token_rejected
    sent = @pages.get(at) else return :page(last_page([], next: "{at}"))
    last = @pages.size - 1
    :page(page(sent.numbers, sent.floor, has_more: at < last, next: "{min(at + 1, last)}"))
  }
}

// Returns the entries, the gaps and the waits, and the last cursor. The calls take turns at the
// limits.
fn read_to_end(start: Cursor, limits: [Small?]) -> (List<Event<Int>>, Cursor) {
  var cursor = start, told = List<Event<Int>>(), calls = 0
  loop {
    limit = limits[calls % limits.size]
    var events = List<Event<Int>>()
    has_more = if limit is some(most) {
      catch_up_at_most(edit cursor, most, (batch: Batch<Int>) => events.extend(batch.events))
    } else {
      catch_up(edit cursor, (batch: Batch<Int>) => events.extend(batch.events))
      false
    }

    cursor = json.decode<Cursor>(json.encode(cursor))
    calls += 1

    // No call goes over its limit, and none stops short of it while there's more.
    delivered = events.count(event => event is :entry(_))
    if limit is some(most) { expect delivered <= most }
    if has_more { expect delivered == limit }

    told.append(events.filter(event => event is :entry(_) | :gap(_) | :waiting(_)))
    if not has_more and events.last() is not some(:waiting(_)) { return (told, cursor) }
  }
}

fn expect_same_reading(pages: [Sent], patience: Few, limits: [Small]) {
  start = Cursor.start(1).with_patience(patience)
  with Feed = FixedFeed { pages } {
    expect read_to_end(start, limits.map(limit => some(limit))) == read_to_end(start, [none])
  }
}

test "limited calls give the same entries, gaps and waits, and end at the same cursor" (
  pages: List<Sent>,
  patience: Few,
  limit: Small,
  more_limits: List<Small>,
) {
  expect_same_reading(pages, patience, [limit] + more_limits)
}

// Drawn pages soon carry the cursor to the end. These overlap a little, and are mostly whole.
test "the same goes for pages that creep forward" {
  var rng = random.new(1)
  for _ in 0..10_000 {
    pages = List.filled_by(1 + rng.below(5), at => Sent {
      numbers: List.filled_by(rng.below(7), _ => Number(3 * at + rng.below(6))),
      floor: if rng.below(3) == 0 { rng.below(3 * at + 8) } else { 0 },
    })

    expect_same_reading(pages, rng.below(3), List.filled_by(3, _ => Small(1 + rng.below(3))))
  }
}
