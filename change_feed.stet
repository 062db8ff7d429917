// Reads a producer's paged change feed, checks its promises, and hands the entries over in order.

pub module

part check, cursor, events

// A producer numbers its entries consecutively, so a number that's skipped is missing.
pub type Sequence = Int where it >= 0

pub data Entry<Change: Owned> { sequence: Sequence, change: Change }

// A page as the producer sent it, which may break any of its promises.
pub data Page<Change: Owned> {
  entries: List<Entry<Change>>,
  // The producer's own cursor, which asks for the page after this one.
  next_token: Text,
  // False if the producer has nothing after this page for now.
  has_more: Bool,
  // The producer may remove entries whose numbers are below this. 0 announces nothing.
  floor: Sequence = 0,
}
