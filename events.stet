part of change_feed

// What one page came to. Apply the events in order, and save the cursor along with their effects.
pub data Batch<Change: Owned> { events: List<Event<Change>>, cursor: Cursor, has_more: Bool }

pub type Event<Change: Owned> =
  | entry(Entry<Change>)
  | gap(Gap)
  | compacted(Compaction)
  | shortfall(Shortfall)
  | waiting(Hole)
  | warning(Warning)

// The entries from `first` to `last`, inclusive, are missing, and shouldn't be.
pub data Gap {
  first: Sequence,
  last: Sequence,
  // The floor of the page that showed the gap, if it's above all of it. It came too late to count.
  late_floor: Sequence? = none,
}

// The entries from `first` to `last`, inclusive, are missing, as the producer said they might be.
pub data Compaction { first: Sequence, last: Sequence, floor: Sequence }

// The feed has ended without the entries from `first` to `last`, inclusive, though a floor says
// that it has got past them. The floor may be false, so the cursor doesn't pass them: any that turn
// up are delivered, and the rest are reported again at each end of the feed.
pub data Shortfall {
  first: Sequence,
  last: Sequence,
  // True if all of them are below a floor from an earlier page. Otherwise this is a gap.
  is_compaction: Bool,
}

// The page lacks the entries from `first` to `last`, inclusive, but they may only be late. The
// cursor stops before them, and the next read asks for the same page again.
pub data Hole { first: Sequence, last: Sequence }

// Something that the producer got wrong, and that the reader has kept out of the entries.
pub type Warning =
  // The page's numbers fell at some point. Its entries were put in order.
  | out_of_order
  // The page had this number more than once. The extra entries were dropped.
  | repeated(Sequence)
  // The page had numbers that the cursor was already past, from `first` to `last`. They were
  // dropped. It leaves out those that came again only because of a wait or a cut.
  | rewound(first: Sequence, last: Sequence)
