// Reads a producer's paged change feed, checks its promises, and hands the entries over in order.

pub module

must not panic

import bytes { Bytes }
import json { Json }

part advance, check, cursor, events, outline, promises, rules

// A producer numbers its entries consecutively, so a number that's skipped is missing.
pub type Sequence = Int where it >= 0

// The most entries that one page may hand over. No call takes an optional one, since `Limit.of`
// gives none for a budget that's spent, and that mustn't pass for no limit.
pub type Limit = Int where it >= 1

// No page can hold this many entries, so it cuts none, and a catch-up doesn't count against it.
internal const no_limit: Limit = Int.max_value()

pub data Entry<Change: Owned> { sequence: Sequence, change: Change }

// A page as the producer sent it, which may break any of its promises.
pub data Page<Change: Owned> {
  entries: List<Entry<Change>>,
  // The producer's own cursor, which asks for the page after this one.
  next_token: Text,
  // False if the producer has nothing after this page for now.
  has_more: Bool,
  // The producer may remove entries whose numbers are below this. 0 announces nothing.
  floor: Sequence = 0,
}

// The way to one producer. The program provides it, and so chooses the host, the wire format, the
// time limit and any retries.
//
// `fetch` has no `dials` verb, since a package that calls such an operation can only be added as
// trusted, with all of its program's rights.
pub port Feed<Change: Owned> {
  // With no token, this asks for the oldest entries that the producer has.
  fetch(token: Str?) within forever -> page(Page<Change>) | token_rejected | unavailable(Text)
}

pub type FetchError =
  // The producer doesn't know the token, or it has expired. See `Cursor.with_token`.
  | token_rejected
  | unavailable(reason: Text)
  | timed_out
  | canceled
  | malformed

pub FetchError is Shown {
  fn text(self) -> Text {
    match self {
      :token_rejected => "the producer rejected the cursor's token"
      :unavailable(reason) => "the feed is unavailable: {reason}"
      :timed_out => "the fetch timed out"
      :canceled => "the fetch was canceled"
      :malformed => "the producer's answer was malformed"
    }
  }
}

// Fetches the page at this cursor, and checks it. The batch has the cursor for the next page.
pub fn read_page<Change: Owned>(cursor: Cursor, limit: Limit = no_limit) -> Batch<Change>
    fails FetchError uses Feed {
  // It fetches once, with the cursor's token. `except` leaves a provider free to read other feeds.
  claim Feed<Change>.fetch.calls.size == 1 except [Feed]
  claim before Feed<Change>.fetch(token) { token == cursor.token } except [Feed]

  // It returns what `check_page` makes of this cursor and limit, and the page that came.
  claim before check_page<Change>(place, checked, most) {
    place == cursor
      and most == limit
      and any Feed<Change>.fetch returned :page(sent) { identical(checked, sent) }
  } except [Feed]

  claim if succeeds {
    any check_page<Change> returned batch { identical(result, batch) }
  } except [Feed]

  // No page is refused, and any other answer becomes the failure of that name.
  claim every Feed<Change>.fetch(_) returned answer {
    match answer {
      :page(_) => succeeds
      :token_rejected => fails FetchError.token_rejected
      :unavailable(reason) => fails FetchError.unavailable(reason)
      :timed_out => fails FetchError.timed_out
      :canceled => fails FetchError.canceled
      :malformed => fails FetchError.malformed
    }
  } except [Feed]

  match Feed<Change>.fetch(cursor.token) {
    :page(page) => check_page(cursor, page, limit)
    :token_rejected => fail :token_rejected
    :unavailable(reason) => fail :unavailable(reason)
    :timed_out => fail :timed_out
    :canceled => fail :canceled
    :malformed => fail :malformed
  }
}

// The producer says that it has more, but its tokens keep leading back to this one.
pub data Stalled { token: Text? }

pub Stalled is Shown {
  fn text(self) -> Text {
    "the feed says that it has more, but its pages go around in a circle"
  }
}

// Reads pages until the producer has no more for now, or one waits at a hole, and gives each one's
// batch to `apply`. The cursor moves only once `apply` has succeeded, so after any failure it's
// right to call this again. If `apply` fails, the cursor remembers that batch's losses (see
// `Cursor.with_losses`).
pub fn catch_up<Change: Owned, E>(edit cursor: Cursor, apply: fn(Batch<Change>) fails E)
    fails E | FetchError | Stalled uses Feed {
  // It's one call with no limit, so all that's claimed of that holds here.
  claim apply_batches.calls.size == 1 except [apply, Feed]
  claim before apply_batches<Change>(place, limit, _) {
    place == old cursor and limit == no_limit
  } except [apply, Feed]

  claim every apply_batches<Change>(place, _, _) returned _ { cursor == place } except [apply, Feed]
  claim every apply_batches<Change>(place, _, _) failed _ { cursor == place } except [apply, Feed]
  claim succeeds == has_applied_last_page<Change>() except [apply, Feed]

  _ = apply_batches(edit cursor, no_limit, apply)
}

// Does what `catch_up` does, but also succeeds as soon as `apply` has accepted this many entries.
// Returns whether the last batch said that there's more. With a limit of 0 or less, it fetches
// nothing and returns true.
pub fn catch_up_at_most<Change: Owned, E>(
  edit cursor: Cursor,
  limit: Int,
  apply: fn(Batch<Change>) fails E,
) -> Bool fails E | FetchError | Stalled uses Feed {
  // A budget that's spent reads nothing, and changes nothing.
  claim if limit <= 0 {
    succeeds
      and result
      and cursor == old cursor
      and read_page never called
      and hand_over never called
  } except [apply, Feed]

  // Otherwise it's one call with this limit, so all that's claimed of that holds here.
  claim apply_batches.calls.size == if limit > 0 { 1 } else { 0 } except [apply, Feed]
  claim before apply_batches<Change>(place, most, _) {
    place == old cursor and most == limit
  } except [apply, Feed]

  claim every apply_batches<Change>(place, _, _) returned has_more {
    succeeds and result == has_more and cursor == place
  } except [apply, Feed]

  claim every apply_batches<Change>(place, _, _) failed _ { fails and cursor == place } except [
    apply,
    Feed,
  ]

  if limit <= 0 { return true }
  apply_batches(edit cursor, limit, apply)
}

// The loop of both catch-ups. It gives each page's batch to `apply`, until one says that there's no
// more or uses up the limit. Returns whether the last batch said that there's more.
fn apply_batches<Change: Owned, E>(
  edit cursor: Cursor,
  limit: Limit,
  apply: fn(Batch<Change>) fails E,
) -> Bool fails E | FetchError | Stalled uses Feed {
  // Each page is read from where the last accepted batch left off, and goes to `apply` once.
  claim before read_page<Change>(place) {
    has_pages_in_hand(0)
      and if hand_over called {
        last hand_over returned accepted and place == accepted
      } else {
        place == old cursor
      }
  } except [apply, Feed]

  claim before hand_over(_, _) { has_pages_in_hand(1) } except [apply, Feed]

  claim after read_page<Change> returned fetched {
    (any hand_over<Change>(batch, _) returned _ { identical(batch, fetched) })
      or any hand_over<Change>(batch, _) failed _ { identical(batch, fetched) }
  } except [apply, Feed]

  // The cursor ends where the last accepted batch left it, whether a fetch failed, `apply` failed
  // or neither did. If `apply` failed, it also has that batch's losses.
  claim every read_page<Change>(place) failed _ { cursor == place } except [apply, Feed]
  claim hand_over never failed
    or (last read_page<Change>(place) returned _
      and any hand_over<Change>(batch, _) failed _ { cursor == place.with_losses(batch) }) except [
        apply,
        Feed,
      ]
  claim read_page failed _
    or hand_over failed _
    or (last hand_over returned accepted and cursor == accepted) except [apply, Feed]

  // Whether it succeeds or fails, `apply` has accepted an event for each number that the cursor has
  // passed, and for no other. So trying again loses nothing, and repeats nothing.
  claim every number in (old cursor).position + 1..cursor.position + 1 {
    any hand_over<Change>(batch, _) returned _ { accounts_for(batch.events, number) }
  } except [apply, Feed]

  claim every hand_over<Change>(batch, _) returned _ {
    is_within(batch.events, (old cursor).position, cursor.position)
  } except [apply, Feed]

  // What `apply` is given rises from the first cursor, and from every batch before it.
  claim before hand_over<Change>(batch, _) {
    is_rising(batch.events)
      and is_within(batch.events, (old cursor).position, batch.cursor.position)
      and every hand_over<Change>(earlier, _) returned _ {
        is_within(batch.events, earlier.cursor.position, batch.cursor.position)
      }
  } except [apply, Feed]

  // Each page is read with all that's left of the limit, so none is read once that's used up, and
  // no batch has more entries than are left.
  claim before read_page<Change>(_, allowed) { is_left_of<Change>(limit, allowed) } except [
    apply,
    Feed,
  ]
  claim before hand_over<Change>(batch, _) {
    last read_page<Change>(_, allowed) returned _ and entries_in(batch.events) <= allowed
  } except [apply, Feed]

  // It goes on only while the producer has more, and succeeds once it has applied the last page or
  // the last entry allowed. It returns what its last batch said.
  claim before read_page<Change>(_) {
    every read_page<Change> returned batch { batch.has_more }
  } except [apply, Feed]

  claim succeeds == (has_applied_last_page<Change>() or has_used_up_limit<Change>()) except [
    apply,
    Feed,
  ]
  claim if succeeds { result == not has_applied_last_page<Change>() } except [apply, Feed]

  // With no limit, no page is cut and nothing is used up.
  claim if limit == no_limit {
    (every read_page<Change>(_, allowed) returned _ { allowed == no_limit })
      and not has_used_up_limit<Change>()
  } except [apply, Feed]

  // Where the pages since the last new entry have led. One rewind leads to each token only once.
  var reached = Set<Text?>()
  var left = limit
  loop {
    invariant read_page<Change> never failed
    invariant is_left_of<Change>(limit, left)

    // All that has been applied lies between the first cursor and this one.
    invariant cursor.position >= (old cursor).position
      and every hand_over<Change>(earlier, _) returned _ {
        earlier.cursor.position <= cursor.position
          and is_within(earlier.events, (old cursor).position, cursor.position)
      }

    batch = read_page<Change>(cursor, left)
    has_advanced = batch.cursor.position > cursor.position
    cursor = cursor.with_losses(batch)  // This is what's left if `apply` fails.
    cursor = hand_over(batch, apply)
    if not batch.has_more { return false }
    if left != no_limit {
      delivered = batch.events.count(event => event is :entry(_))
      if delivered >= left { return true }
      left -= delivered
    }

    if has_advanced {
      reached.clear()
    } else if reached.has(cursor.token) {
      fail Stalled { token: cursor.token }
    } else {
      reached.add(cursor.token)
    }
  }
}

// Returns the cursor to go on from. A claim can't name the calls of `apply`, so it names these.
fn hand_over<Change: Owned, E>(batch: Batch<Change>, apply: fn(Batch<Change>) fails E) -> Cursor
    fails E {
  claim if succeeds { result == batch.cursor }

  apply(batch)
  batch.cursor
}
