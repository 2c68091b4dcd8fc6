#!/bin/sh
# Releases README.md's first example from a project of its own, as a user would.
set -eu
package=$PWD
work=$(mktemp -d)
trap 'rm -rf "$work"' EXIT

# Prints README.md's first block in this language.
first_block() {
  awk -v fence="\`\`\`$1" 'inside && /^```/ { exit } inside; $0 == fence { inside = 1 }' \
    "$package/README.md"
}

cd "$work"
stet new app tool
cd app
rm -rf src/* test/*
first_block stet > src/main.stet
stet add "$package" drivers/bufcheck
stet release
test "$(out/main)" = "$(first_block text)"
