// Producers for the tests of programs that read a feed.

// A producer that gives exactly these pages, one for each fetch, whatever it's asked for. Once they
// run out, it's unavailable.
pub data ScriptedFeed<Change: Owned> {
  pages: List<Page<Change>>,
  // The token of each fetch so far.
  asked: List<Text?> = [],
}

pub ScriptedFeed<Change> is Feed<Change> {
  fn fetch(edit self, token: Str?) -> Feed.fetch<Change> {
    @asked.push(token)
    if @pages.is_empty() {
      :unavailable("the script has no more pages")
    } else {
      :page(@pages.remove(0))
    }
  }
}
