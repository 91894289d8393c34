#!/bin/sh
# Adds the library to another project, as a user would, and runs README.md's example there. It runs
# in an empty folder.
set -eu

library=$(dirname "$0")/..

stet new . tool empty
stet add "$library" farm/farm_lease
awk '/^```/ { is_example = ($0 == "```stet"); next } is_example' "$library/README.md" > src/main.stet
stet run src/main.stet > out
grep -qx 'The rent is now 6000.00' out
