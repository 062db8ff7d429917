part of change_feed

// What one page came to. Apply the events in order, and save the cursor along with their effects.
pub data Batch<Change: Owned> { events: List<Event<Change>>, cursor: Cursor, has_more: Bool }

pub type Event<Change: Owned> = entry(Entry<Change>) | gap(Gap)

// The entries from `first` to `last`, inclusive, are missing, and shouldn't be.
pub data Gap { first: Sequence, last: Sequence }
