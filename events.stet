part of change_feed

// What one page came to. Apply the events in order, and save the cursor along with their effects.
pub data Batch<Change: Owned> { events: List<Event<Change>>, cursor: Cursor, has_more: Bool }

pub type Event<Change: Owned> = entry(Entry<Change>) | gap(Gap) | compacted(Compaction)

// The entries from `first` to `last`, inclusive, are missing, and shouldn't be.
pub data Gap {
  first: Sequence,
  last: Sequence,
  // A floor that would have made this compaction, but came only with the page that showed the gap.
  late_floor: Sequence? = none,
}

// The entries from `first` to `last`, inclusive, are missing, as the producer said they might be.
pub data Compaction { first: Sequence, last: Sequence, floor: Sequence }
