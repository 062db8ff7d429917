part of change_feed

// What one page came to. Apply the events in order, and save the cursor along with their effects.
pub data Batch<Change: Owned> { events: List<Event<Change>>, cursor: Cursor, has_more: Bool }

pub type Event<Change: Owned> =
  | entry(Entry<Change>)
  | gap(Gap)
  | compacted(Compaction)
  | warning(Warning)

// The entries from `first` to `last`, inclusive, are missing, and shouldn't be.
pub data Gap {
  first: Sequence,
  last: Sequence,
  // The floor of the page that showed the gap, if it's above all of it. It came too late to count.
  late_floor: Sequence? = none,
}

// The entries from `first` to `last`, inclusive, are missing, as the producer said they might be.
pub data Compaction { first: Sequence, last: Sequence, floor: Sequence }

// Something that the producer got wrong, and that the reader has kept out of the entries.
pub type Warning =
  // The page's numbers fell at some point. Its entries were put in order.
  | out_of_order
  // The page had this number more than once. The extra entries were dropped.
  | repeated(Sequence)
  // The page had numbers that the cursor was already past, from `first` to `last`. They were
  // dropped.
  | rewound(first: Sequence, last: Sequence)
  // The feed ended short of this floor, so its newest entries are gone or the floor is false.
  | floor_past_end(Sequence)
