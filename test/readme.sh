#!/bin/sh
# Runs README.md's command on its tenancy, and expects the statement that it shows. It runs the
# built program, $PROGRAM, in an empty folder. package.sh runs the library's example.
set -eu

project=$(dirname "$0")/..

# Prints the block of code that's marked with this language.
block() {
  awk -v fence="\`\`\`$1" '/^```/ { is_wanted = ($0 == fence); next } is_wanted' "$project/README.md"
}

mkdir examples tmp
block json > examples/small-farm.json
diff "$project/examples/small-farm.json" examples/small-farm.json

# The program is already built, so it's put where the first line would put it.
test "$(block sh | head -n 1)" = 'stet build -o tmp/farm-lease'
ln -s "$PROGRAM" tmp/farm-lease
block sh | tail -n +2 | sh -e > statement
block text | diff - statement
