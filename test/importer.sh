#!/bin/sh
# Adds the package to a new program, as a user would, since no test inside it can show two things:
# that it needs no grants, and that its claims let a program read one feed inside another's `apply`
# or provider. Only a program that trusts the package has to keep to those claims.
set -eu

package=$PWD
work=$(mktemp -d)
trap 'rm -rf "$work"' EXIT
stet new "$work/user" tool empty
cd "$work/user"
stet add "$package" acme/change_feed

cat > src/main.stet <<'STET'
import acme/change_feed { Batch, Cursor, Entry, Feed, Page, catch_up }

type Source {}

Source is Feed<Int> {
  fn fetch(self, _token: Str?) -> Feed.fetch<Int> {
    :page(Page { entries: [Entry { sequence: 1, change: 7 }], next_token: "", has_more: false })
  }
}

fn count_source() -> Int {
  var cursor = Cursor.start(1)
  with Feed = Source {} { catch_up(edit cursor, (_batch: Batch<Int>) => {}) catch _ {} }
  cursor.position
}

type Relay {}

Relay is Feed<Int> {
  fn fetch(self, _token: Str?) -> Feed.fetch<Int> {
    entries: List<Entry<Int>> = [Entry { sequence: 1, change: count_source() }]
    :page(Page { entries, next_token: "", has_more: false })
  }
}

fn main() {
  var cursor = Cursor.start(1)
  with Feed = Relay {} {
    catch_up(edit cursor, (batch: Batch<Int>) => {
      if batch.events is [:entry(entry)] { Console.print("{entry.change} {count_source()}") }
    })
  }
}
STET

test "$(stet run src/main.stet)" = "1 1"

sed '/^package acme/s/$/ trusted/' package.stet > trusted && mv trusted package.stet
stet prove
