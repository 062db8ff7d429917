// Compares FakeFeed's own answers with a slow model. The reader isn't involved, since it would hide
// whatever it mends.
import change_feed { Entry, FakeFeed, Fault, Feed, Page }

type Few = Int where 0 <= it <= 4
type Number = Int where 0 <= it <= 12

// A fetch asks with the token from this many pages back, or with none if there aren't that many.
type Step =
  | append
  | announce(Number)
  | compact
  | hide(Number)
  | show(Number)
  | script(List<Fault>)
  | fetch(pages_back: Few)

// The entries from `oldest` up to `end` are there, and each one's change is ten times its number.
type Model {
  oldest: Int,
  end: Int,
  page_size: Int,
  floor: Int = 0,
  faults: List<Fault> = [],
  hidden: List<Int> = [],
}

// What a fetch should give. Only FakeFeed knows what a token looks like.
type Expected =
  | page(numbers: List<Int>, resumes_at: Int, has_more: Bool)
  | token_rejected
  | unavailable

fn Model.nearest(self, number: Int) -> Int { number.clamp(@oldest, @end) }

fn Model.visible_from(self, from: Int) -> List<Int> {
  List.filled_by(@end - from, at => from + at).filter(number => not @hidden.has(number))
}

fn Model.fetch(edit self, wanted: Int) -> Expected {
  fault = if @faults.is_empty() { Fault.honest } else { @faults.remove(0) }
  var from = @nearest(wanted)
  match fault {
    :reject_token => return :token_rejected
    :unavailable => return :unavailable
    :skip(count) => from = @nearest(from + count)
    :rewind(count) => from = @nearest(from - count)
    :compact_falsely(count) => {
      from = @nearest(from + count)
      @oldest = from
      if from > @floor { @floor = from }
    }
    :honest | :repeat(_) | :reverse => {}
  }

  var numbers = @visible_from(from)
  numbers.truncate(@page_size)
  var until = if numbers.last() is some(last) { last + 1 } else { from }
  for number in @hidden {
    is_passed = @nearest(wanted) <= number < until
    if is_passed and numbers.all(other => other < number) { until = number }
  }

  if fault is :reverse { numbers.reverse() }
  if fault is :repeat(count) { numbers.append(copy numbers.last_items(count)) }

  :page(numbers, until, @visible_from(from).size > @page_size)
}

// The tokens that FakeFeed has given, newest first, with the number that each should resume at.
type Tokens = List<(Text, Int)>

fn expect_fetch(edit model: Model, edit tokens: Tokens, pages_back: Few) {
  earlier = tokens.get(pages_back)
  answer = Feed<Int>.fetch(earlier?.0)
  match model.fetch(earlier?.1 else 0) {
    :token_rejected => expect answer is :token_rejected
    :unavailable => expect answer is :unavailable(_)
    :page(numbers, resumes_at, has_more) => {
      :page(page) = answer else panic("expected a page")
      expect page.entries == numbers.map(sequence => Entry<Int> { sequence, change: 10 * sequence })
      expect page.floor == model.floor and page.has_more == has_more
      tokens.insert(0, (page.next_token, resumes_at))
    }
  }
}

fn expect_agreement(first: Number, size: Number, page_size: Int, steps: [Step]) {
  var model = Model { oldest: first, end: first + size, page_size }, tokens: Tokens = []
  changes = List.filled_by(size, at => 10 * (first + at))
  with Feed = FakeFeed<Int>.new(changes, page_size, first) {
    for step in steps {
      match step {
        :append => {
          Feed.append(10 * model.end)
          model.end += 1
        }
        :announce(floor) => {
          Feed.announce_floor(floor)
          model.floor = floor
        }
        :compact => {
          Feed.compact()
          model.oldest = model.nearest(model.floor)
        }
        :hide(number) => {
          Feed.hide(number)
          model.hidden.push(number)
        }
        :show(number) => {
          Feed.show(number)
          model.hidden.retain(other => other != number)
        }
        :script(faults) => {
          Feed.script(faults)
          model.faults.extend(faults)
        }
        :fetch(pages_back) => expect_fetch(edit model, edit tokens, pages_back)
      }
    }
  }
}

test "the fake feed agrees with the model" (
  first: Number,
  size: Number,
  extra_room: Few,
  steps: List<Step>,
) {
  expect_agreement(first, size, 1 + extra_room, steps)
}

test "the fake feed agrees with the model on every pair of faults" {
  var faults: List<Fault> = [:honest, :reverse, :reject_token, :unavailable]
  for count in [0, 1, 3, Size.largest()] {
    faults.extend([:repeat(count), :skip(count), :rewind(count), :compact_falsely(count)])
  }

  first = each(0, 3)
  opening: List<Step> = [:announce(each(0, 6)), :fetch(0), each(Step.append, :compact)]
  late = each(4, 7, 12)  // The feed never gets as far as 12, so that hides nothing.
  reading: List<Step> = [
    :hide(late),
    :fetch(0),
    :fetch(0),
    :show(late),
    :append,
    :fetch(0),
    :fetch(4),
  ]
  for one in faults {
    for two in faults {
      expect_agreement(first, 7, 2, opening + [:script([one]), :script([two])] + reading)
    }
  }
}
