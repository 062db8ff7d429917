// Short ways to write a page and its events.
import change_feed { Entry, Event, Page }

pub fn page(
  numbers: [Int],
  floor: Int = 0,
  has_more: Bool = false,
  next: Str = "next",
) -> Page<Int> {
  entries = numbers.map(sequence => Entry<Int> { sequence, change: sequence })
  Page { entries, next_token: next, has_more, floor }
}

pub fn describe(event: Event<Int>) -> Text {
  match event {
    :entry(entry) => "{entry.sequence}"
    :gap(gap) => if gap.late_floor is some(floor) {
      "gap {gap.first}-{gap.last} despite {floor}"
    } else {
      "gap {gap.first}-{gap.last}"
    }
    :compacted(range) => "compacted {range.first}-{range.last} below {range.floor}"
    :shortfall(range) => "short of {range.first}-{range.last}"
    :waiting(hole) => "waiting {hole.first}-{hole.last}"
    :warning(warning) => "{warning}"
  }
}
