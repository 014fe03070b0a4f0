#!/bin/sh
# Tests the output and exit codes of the built program, $PROGRAM. It runs in an empty folder.
set -eu

# Runs a command, saves what it prints in the files out and err, and checks its exit code.
expect_exit() {
  expected_code=$1
  shift
  code=0
  "$@" > out 2> err || code=$?
  if [ "$code" != "$expected_code" ]; then
    echo "$*: expected exit code $expected_code, but got $code: $(cat err)"
    exit 1
  fi
}

expect_text() {
  grep -qF -- "$2" "$1" || { echo "expected '$2' in $1, but got: $(cat "$1")"; exit 1; }
}

# A folder that's given through a link is kept by its real path, as the kernel will report it.
mkdir real
ln -s real link
expect_exit 0 "$PROGRAM" books campaign soda --client Fizz --folder link
expect_exit 0 "$PROGRAM" books campaigns
expect_text out "$(pwd -P)/real"
[ "$(stat -c %a books)" = 700 ]

expect_exit 1 "$PROGRAM" books campaign boots --client Stride --folder real
expect_text err 'already belongs to soda'

expect_exit 0 "$PROGRAM" --help
expect_text out usage

# Deleting the lock lets no second recorder in, and the first stops if its ledger is swapped. The
# ledger may be named through a link.
ln -s books linked
"$PROGRAM" linked record nothing --every 100ms --count 600 2> first &
first=$!
until [ -s first ]; do sleep 0.01; done
rm books/recorder.lock
expect_exit 1 "$PROGRAM" books record nothing --every 100ms --count 1
expect_text err 'another recorder is using this ledger'
expect_exit 0 "$PROGRAM" books campaign boots --client Stride
mkdir other
ln -s other swapped
mv -T swapped linked
expect_exit 0 "$PROGRAM" linked record nothing --every 100ms --count 1
expect_exit 1 wait "$first"

# What's been saved is reported on standard error if standard output is full, and not as a failure.
mkdir books/1970-01
python3 - > books/1970-01/1970-01-01.samples <<'END'
import json, zlib
body = json.dumps({
    "from": "1970-01-01T00:00:00Z", "until": "1970-01-01T00:00:01Z", "elapsed_ms": 1000,
    "machine": {}, "readings": [[2, 1, 1]],
    "processes": [{"pid": 2, "started": 0, "parent": 1, "name": "render", "application": "render"}],
})
print(f"={zlib.crc32(body.encode()):08x} {body}")
END
correct='books correct 1970-01 --application render --to soda --reason slip'
issue='books issue 1970-01 --cost 1 --reason late'
to_full_disk() { "$@" > /dev/full; }
expect_exit 0 to_full_disk "$PROGRAM" $correct
expect_text err 'Saved correction #1 of 1970-01.'
expect_exit 0 to_full_disk "$PROGRAM" $issue
expect_text err 'Issued revision 1 of 1970-01.'

# It has still been saved if that can't be said anywhere.
all_to_full_disk() { "$@" > /dev/full 2>&1; }
expect_exit 0 all_to_full_disk "$PROGRAM" $correct
expect_exit 0 all_to_full_disk "$PROGRAM" $issue
