// Helpers for the tests of every part.

fn page_of(numbers: [Sequence], floor: Sequence = 0, has_more: Bool = true) -> Page<Text> {
  entries = numbers.map(sequence => Entry<Text> { sequence, change: "change {sequence}" })
  Page { entries, next_token: "next", has_more, floor }
}

fn entry(sequence: Sequence) -> Event<Text> {
  :entry(Entry { sequence, change: "change {sequence}" })
}

fn gap(first: Sequence, last: Sequence, late_floor: Sequence? = none) -> Event<Text> {
  :gap(Gap { first, last, late_floor })
}

fn compacted(first: Sequence, last: Sequence, floor: Sequence) -> Event<Text> {
  :compacted(Compaction { first, last, floor })
}

fn warning(warning: Warning) -> Event<Text> { :warning(warning) }
