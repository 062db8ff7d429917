#!/bin/sh
# Runs the examples in README.md as they're shown, in a new program that adds the package. The first
# is the program, and the rest are its tests.
set -eu

package=$PWD
work=$(mktemp -d)
trap 'rm -rf "$work"' EXIT
stet new "$work/user" tool empty
cd "$work/user"
stet add "$package" acme/change_feed

# Prints the README's blocks in this language, from one to another, counting from 1.
blocks() {
  awk -v fence="\`\`\`$1" -v first="$2" -v last="$3" '
    $0 == "```" { is_inside = 0 }
    is_inside && first <= count && count <= last
    $0 == fence { is_inside = 1; count += 1 }
  ' "$package/README.md"
}

blocks stet 1 1 > src/main.stet
blocks text 1 1 > "$work/expected"
stet run src/main.stet > "$work/printed"
diff "$work/expected" "$work/printed"

blocks stet 2 99 > "$work/rest"
{ grep '^import ' "$work/rest"; grep -v '^import ' "$work/rest"; } > src/main.tests
stet test
