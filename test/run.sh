#!/bin/sh
# Tests the output and exit codes of the built program, $PROGRAM. It runs in an empty folder.
set -eu

# Runs a command, saves what it prints in the files out and err, and checks its exit code.
expect_exit() {
  expected_code=$1
  shift
  code=0
  "$@" > out 2> err || code=$?
  if [ "$code" != "$expected_code" ]; then
    echo "$*: expected exit code $expected_code, but got $code: $(cat err)"
    exit 1
  fi
}

expect_text() {
  grep -qF -- "$2" "$1" || { echo "expected '$2' in $1, but got: $(cat "$1")"; exit 1; }
}

cat > small.json <<'END'
{"first_day": "2020-10-01", "last_day": "2030-09-30", "taken_back_on": "2026-04-01",
 "yearly_rent": 8000, "fields": [{"name": "Top", "hectares": 10, "surrendered": 2.5}]}
END
expect_exit 0 "$PROGRAM" small.json
expect_text out 'Top: 10 ha, 2.5 ha surrendered, 7.5 ha retained'
expect_exit 0 "$PROGRAM" --json small.json
expect_text out '"after": 6000.00'

# A full disk loses the output.
if [ -w /dev/full ]; then
  expect_exit 3 sh -c '"$PROGRAM" small.json > /dev/full'
  expect_text err 'the output is incomplete'
fi

echo '{}' > empty.json
expect_exit 1 "$PROGRAM" empty.json
expect_text err first_day

expect_exit 2 "$PROGRAM" missing
expect_text err 'no such file or folder'

expect_exit 0 "$PROGRAM" --help
expect_text out usage
