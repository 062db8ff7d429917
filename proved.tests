// The laws would also hold of functions that returned nothing, so these show that they don't.
import ./change_feed { Compaction, Gap, ScriptedFeed, Shortfall }
import ./tests/helpers { compacted, entry, gap, last_page, page }

fn read(sent: Page<Int>) -> Step { :read(sent, no_limit) }

fn refuse(sent: Page<Int>) -> Step { :refuse(sent, no_limit) }

test "the law of order has the entries of every page" {
  steps = [read(page([2, 1])), :resume, :change_token(none), :learn_floor(4), read(page([1, 2, 4]))]
  expect entries_strictly_rise(Cursor.start(1), steps) == [1, 2, 4]
}

test "the law of sent entries has the page's events" {
  expect no_sent_entry_is_called_missing(Cursor.start(1), page([2])) == [gap(1, 1), entry(2)]
}

test "the law of late floors has the events of the last page" {
  announced = [read(page([1], floor: 5)), :resume, :change_token(none)]
  expect no_late_floor_excuses_a_loss(1, announced, page([5]))[0]
    == :compacted(Compaction { first: 2, last: 4, floor: 5 })

  refused = [read(last_page([1], floor: 5)), :resume, read(page([], floor: 5))]
  expect no_late_floor_excuses_a_loss(1, refused, page([5]))[0] == :gap(Gap { first: 2, last: 4 })
  expect no_late_floor_excuses_a_loss(1, refused + [:learn_floor(5)], page([5]))[0] is :compacted(_)
}

test "the law of late floors remembers a gap on a page that was refused" {
  floor = read(page([], floor: 5))
  expect no_late_floor_excuses_a_loss(1, [refuse(page([1])), floor], page([5]))[0] is :compacted(_)
  expect no_late_floor_excuses_a_loss(1, [refuse(page([5])), floor], page([5]))[0] is :gap(_)
}

test "the law of late floors remembers the holes behind a wait" {
  earlier = [:change_patience(1), read(page([2, 4])), read(page([1, 2], floor: 4))]
  expect no_late_floor_excuses_a_loss(1, earlier, page([4]))[0] is :waiting(_)
  expect no_late_floor_excuses_a_loss(1, earlier + [read(page([4]))], page([4]))[0] is :gap(_)
}

test "the law of late floors remembers the holes past a cut" {
  cut = Step.read(page([1, 2, 4], floor: 4), 1)
  expect no_late_floor_excuses_a_loss(1, [cut], page([2, 4]))[1] is :gap(_)
}

test "the law of late floors remembers an entry that the feed has ended without" {
  cut = Step.read(page([1, 2]), 1)
  floor = read(page([], floor: 3))
  expect no_late_floor_excuses_a_loss(1, [cut, read(page([1])), floor], page([3]))[0]
    is :compacted(_)
  expect no_late_floor_excuses_a_loss(1, [cut, read(last_page([1])), floor], page([3]))[0]
    is :gap(_)
}

test "the law of announced compaction has the events of the last page" {
  expect announced_compaction_is_no_gap(1, [read(page([1], floor: 4))], page([4, 6]))
    == [compacted(2, 3, floor: 4), entry(4), gap(5, 5), entry(6)]
}

test "the law of shortfalls has the shortfall of an earlier page" {
  earlier = [refuse(last_page([1], floor: 3)), read(page([1]))]
  batch = a_shortfall_is_reported_again(Cursor.start(1), earlier, last_page([]))
  expect batch.events == [:shortfall(Shortfall { first: 2, last: 2, is_compaction: false })]
}

test "the law of patience counts the accepted waits at one position" {
  steps = [read(page([1, 3])), refuse(page([3])), read(page([3])), read(page([3])), read(page([5]))]
  expect [0, 1, 3].map(
    at => waits_keep_to_the_patience(at, Cursor.start(1).with_patience(2), steps)
  ) == [0, 2, 1]
}

test "the law of early gaps gives up a hole once it has waited for long enough" {
  earlier = [:change_patience(5), read(page([2]))]
  expect no_hole_is_given_up_early(1, earlier, 2, page([2]))[0] is :waiting(_)
  expect no_hole_is_given_up_early(1, earlier, 1, page([2]))[0] is :gap(_)
}

test "the law of limits has the page's entries, once it has been read often enough" {
  start = Cursor.start(1)
  expect limits_change_no_entries(start, page([4, 1, 2]), [1, 1]) is none
  expect limits_change_no_entries(start, page([4, 1, 2]), [1, 1, 1]) == [1, 2, 4]
}

test "the law of `catch_up` saves each batch, up to one that's refused" {
  var cursor = Cursor.start(1)
  Store.save.answer_next(true)
  Store.save.answer_next(false)
  with Feed = ScriptedFeed<Int> { pages: [page([1, 2]), page([3])] } {
    expect only_saved_numbers_are_passed(edit cursor) fails NotSaved {}
  }

  expect Store.save.calls.size == 2 and cursor.position == 2
}
