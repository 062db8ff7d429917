#!/bin/sh
# `Limit.of` gives none for a budget that's spent. No call may take that for no limit, so a program
# that passes it on unchecked mustn't compile. A test inside the package can't show that.
set -eu

package=$PWD
work=$(mktemp -d)
trap 'rm -rf "$work"' EXIT
stet new "$work/user" tool empty
cd "$work/user"
stet add "$package" acme/change_feed

# Checks a program that gives this limit to this call.
compiles() {
  cat > src/main.stet <<STET
import acme/change_feed as feed

type Source {}

Source is feed.Feed<Int> {
  fn fetch(self, _token: Str?) -> feed.Feed.fetch<Int> { :page(empty_page()) }
}

fn empty_page() -> feed.Page<Int> { feed.Page { entries: [], next_token: "", has_more: false } }

fn main() {
  var cursor = feed.Cursor.start(1)
  budget = Env.args().size
  limit = $1
  with feed.Feed = Source {} {
    _ = $2
    _ = feed.Feed<Int>.fetch(none)
  }

  cursor = cursor.with_token(none)
  Console.print("{cursor.position}")
}
STET
  stet check > "$work/report" 2>&1
}

status=0
for call in \
  'feed.catch_up_at_most(edit cursor, limit, (_batch: feed.Batch<Int>) => {})' \
  'feed.read_page<Int>(cursor, limit)' \
  'feed.check_page(cursor, empty_page(), limit)'
do
  # This differs only in its limit, so it shows that the limit is what's refused below.
  compiles 'feed.Limit.of(budget) else return' "$call" || { cat "$work/report"; exit 1; }
  if compiles 'feed.Limit.of(budget)' "$call"; then
    echo "a spent budget can become no limit in $call"
    status=1
  fi
done

exit $status
