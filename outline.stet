part of change_feed

// What a page shows of the feed, however much of it is read. A page lacks a number if it skips it,
// or ends the feed without it though its floor is above it.
type Outline {
  // The page's highest number, or the position before all numbers if it has none.
  end: Position,
  floor: Sequence,
  has_more: Bool,
  // The highest number that it lacks, and the highest of those that its own floor would excuse.
  last_lacked: Sequence? = none,
  last_lacked_below_floor: Sequence? = none,
}

const before_all: Position = -1

fn Outline.of<Change: Owned>(page: Page<Change>) -> Outline {
  proved require is_in_order(page.entries)
  claim is_outline_of(result, page)

  // This is stated apart, so that a program that adds the package needn't prove the rest.
  claim page.entries.size == 0 or result.end >= 0

  var outline = Outline { end: before_all, floor: page.floor, has_more: page.has_more }
  for at, entry in page.entries {
    invariant outline.end == if at == 0 { before_all } else { page.entries[at - 1].sequence }
    invariant is_last_lacked(page, outline.last_lacked, below: outline.end + 1)
    invariant is_last_lacked(
      page,
      outline.last_lacked_below_floor,
      below: min(outline.end + 1, page.floor),
    )

    outline.lack_up_to(entry.sequence)
    outline.end = entry.sequence
  }

  if not page.has_more { outline.lack_up_to(page.floor) }
  outline
}

// Notes that the page lacks the numbers between its end so far and this one, if there are any.
fn Outline.lack_up_to(edit self, number: Sequence) {
  if number - 1 <= @end { return }
  @last_lacked = number - 1
  if @end + 1 < @floor { @last_lacked_below_floor = min(number, @floor) - 1 }
}

// Whether the page ends the feed before it gets to this number.
fn Outline.ends_before(self, number: Position) -> Bool { not @has_more and @end < number }
