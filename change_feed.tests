// Helpers for the tests of every part.

fn page_of(numbers: [Sequence]) -> Page<Text> {
  entries = numbers.map(sequence => Entry<Text> { sequence, change: "change {sequence}" })
  Page { entries, next_token: "next", has_more: true }
}

fn entry(sequence: Sequence) -> Event<Text> {
  :entry(Entry { sequence, change: "change {sequence}" })
}

fn gap(first: Sequence, last: Sequence) -> Event<Text> { :gap(Gap { first, last }) }
