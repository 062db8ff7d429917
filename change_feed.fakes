// Producers for the tests of programs that read a feed. They're shared, so that tasks can use them.

// A producer that gives exactly these pages, one for each fetch, whatever it's asked for. Once they
// run out, it's unavailable.
pub shared type ScriptedFeed<Change: Owned> {
  pub pages: List<Page<Change>>,
  // The token of each fetch so far.
  pub asked: List<Text?> = [],
}

pub ScriptedFeed<Change> is Feed<Change> {
  fn fetch(edit self, token: Str?) -> Feed.fetch<Change> {
    @asked.push(token)
    if @pages.is_empty() {
      :unavailable("the script has no more pages")
    } else {
      :page(@pages.remove(0))
    }
  }
}

// What a FakeFeed does at one fetch. A count that's more than there are entries means all of them.
pub type Fault =
  | honest
  // Sends the page's last few entries a second time.
  | repeat(Size)
  // Passes over this many entries before it starts the page.
  | skip(Size)
  // Starts the page this many entries before the token, and carries on from there.
  | rewind(Size)
  // Removes the next few entries, and only then raises the floor over them.
  | compact_falsely(Size)
  // Sends the page's entries backward.
  | reverse
  | reject_token
  | unavailable

// A producer that keeps every promise, until `script` tells it to break one.
pub shared type FakeFeed<Change: Owned> {
  log: List<Entry<Change>> = [],
  next_sequence: Sequence,
  floor: Sequence = 0,
  page_size: PageSize,
  faults: List<Fault> = [],
  hidden: Set<Sequence> = Set(),
}

pub type PageSize = Size where it >= 1

// Makes a feed of these changes, numbered from `first`.
pub fn FakeFeed.new(
  take changes: List<Change>,
  page_size: PageSize = 2,
  first: Sequence = 1,
) -> FakeFeed<Change> {
  var feed = FakeFeed<Change> { next_sequence: first, page_size }
  for change in take changes { feed.append(change) }
  feed
}

pub fn FakeFeed.append(edit self, take change: Change) {
  @log.push(Entry { sequence: @next_sequence, change })
  @next_sequence += 1
}

// Puts this floor on the pages from now on. The entries below it stay until `compact` is called.
pub fn FakeFeed.announce_floor(edit self, floor: Sequence) { @floor = floor }

// Removes the entries below the floor. A reader that has had no page since the floor was announced
// will take that for a gap.
pub fn FakeFeed.compact(edit self) { @log.remove_range(0, @index_of(@floor)) }

// Leaves the entry with this number out of the pages, as if it weren't committed yet.
pub fn FakeFeed.hide(edit self, sequence: Sequence) { @hidden.add(sequence) }

pub fn FakeFeed.show(edit self, sequence: Sequence) { _ = @hidden.swap_remove(sequence) }

// Queues a fault for each of the coming fetches. After the last, the feed is honest again.
pub fn FakeFeed.script(edit self, faults: [Fault]) { @faults.extend(faults) }

// Returns where the log has this number, or the first one above it.
fn FakeFeed.index_of(self, sequence: Int) -> Size {
  @log.partition_point(entry => entry.sequence < sequence)
}

fn FakeFeed.sequence_at(self, index: Size) -> Sequence {
  @log.get(index)?.sequence else @next_sequence
}

fn FakeFeed.is_hidden(self, entry: Entry<Change>) -> Bool { @hidden.has(entry.sequence) }

fn FakeFeed.page_at<Change: Owned + Copy>(self, start: Size) -> Page<Change> {
  var entries = List<Entry<Change>>(), end = start
  for at in start..@log.size {
    if entries.size == @page_size { break }
    if @is_hidden(@log[at]) { continue }
    entries.push(@log[at])
    end = at + 1
  }

  Page {
    entries,
    next_token: "{@sequence_at(end)}",
    has_more: @log[end..].any(entry => not @is_hidden(entry)),
    floor: @floor,
  }
}

// A token is the number to resume from.
pub FakeFeed<Change: Owned + Copy> is Feed<Change> {
  fn fetch(edit self, token: Str?) -> Feed.fetch<Change> {
    fault = if @faults.is_empty() { Fault.honest } else { @faults.remove(0) }
    wanted = (token else "0").to_int() else return :token_rejected
    start = @index_of(wanted)

    match fault {
      :honest => :page(@page_at(start))
      :repeat(count) => {
        var page = @page_at(start)
        page.entries.append(copy page.entries.last_items(count))
        :page(page)
      }
      :skip(count) => {
        var page = @page_at(min(start + count, @log.size))

        // A token passes a hidden entry only if its page has a later one.
        if page.entries.is_empty()
            and @log[start..].first_where(entry => @is_hidden(entry)) is some(late) {
          page.next_token = "{late.sequence}"
        }

        :page(page)
      }
      :rewind(count) => :page(@page_at(max(start - count, 0)))
      :compact_falsely(count) => {
        @floor = max(@floor, @sequence_at(min(start + count, @log.size)))
        @log.remove_range(0, min(start + count, @log.size))
        :page(@page_at(0))
      }
      :reverse => {
        var page = @page_at(start)
        page.entries.reverse()
        :page(page)
      }
      :reject_token => :token_rejected
      :unavailable => :unavailable("scripted outage")
    }
  }
}
