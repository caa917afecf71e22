#!/bin/sh
# Tests the output and exit codes of the built program, $PROGRAM. It runs in an empty folder.
set -eu

# Runs a command, saves what it prints in the files out and err, and checks its exit code.
expect_exit() {
  expected_code=$1
  shift
  code=0
  "$@" > out 2> err || code=$?
  if [ "$code" != "$expected_code" ]; then
    echo "$*: expected exit code $expected_code, but got $code: $(cat err)"
    exit 1
  fi
}

expect_text() {
  grep -qF -- "$2" "$1" || { echo "expected '$2' in $1, but got: $(cat "$1")"; exit 1; }
}

printf 'OC,OP1,N 10,E 20\nBK,BPA,BS0\nSS,FP2,AR90,HD5,--PIN\n' > job.rw5
printf '1,10.0000,20.0000,,\n2,10.0000,25.0000,,PIN\n' > expected
expect_exit 0 "$PROGRAM" job.rw5 --points job.csv
diff expected job.csv

ln -s job.rw5 link
expect_exit 2 "$PROGRAM" job.rw5 --points link
expect_text err 'names the raw file'

# A save follows links, so they mustn't lead to another job's raw file, or to a new one.
cp job.rw5 other.rw5
ln -s other.rw5 near
ln -s near far
ln -s new.RW5 dangling
expect_exit 2 "$PROGRAM" job.rw5 --points far
expect_text err '--points names a raw file'
expect_exit 2 "$PROGRAM" job.rw5 --points unwritten.csv --report dangling
expect_text err '--report names a raw file'
cmp job.rw5 other.rw5
test ! -e new.RW5
test ! -e unwritten.csv

# Other links still work, and the points are still saved before a report that can't be.
ln -s linked.csv points-link
ln -s /dev/stdout printed
expect_exit 0 "$PROGRAM" job.rw5 --points points-link --report printed
diff expected linked.csv
expect_text out 'FIELD BOOK REDUCTION'
expect_exit 3 "$PROGRAM" job.rw5 --points first.csv --report expected/report
diff expected first.csv

printf '3,HD7,--misread\n' > fixes
expect_exit 0 "$PROGRAM" job.rw5 --points job.csv --edits fixes
expect_text job.csv '2,10.0000,27.0000,,PIN'

ln fixes hard-link
expect_exit 2 "$PROGRAM" job.rw5 --points hard-link --edits fixes
expect_text err 'names the edits file'

expect_exit 2 "$PROGRAM" missing --points job.csv
expect_text err 'no such file or folder'

expect_exit 0 "$PROGRAM" --help
expect_text out usage
