#!/bin/sh
# Tests the output and exit codes of the built program, $PROGRAM. It runs in an empty folder.
set -e
set -u

# Runs a command, saves what it prints in the files out and err, and checks its exit code.
expect_exit() {
  expected_code=$1
  shift
  code=0
  "$@" > out 2> err || code=$?
  if [ "$code" != "$expected_code" ]; then
    echo "$*: expected exit code $expected_code, but got $code: $(cat err)"
    exit 1
  fi
}

expect_text() {
  grep -qF -- "$2" "$1" || { echo "expected '$2' in $1, but got: $(cat "$1")"; exit 1; }
}

echo '{"grid": [2, 1, 1], "precision": "f32", "fields": [{"name": "p"}]}' > case.json
printf '\000\000\200\077\000\000\200\077' > clean.raw  # 1, 1
printf '\000\000\200\077\000\000\300\177' > broken.raw  # 1, NaN

expect_exit 0 "$PROGRAM" case.json clean.raw
expect_text out 'clean.raw: clean'

expect_exit 1 "$PROGRAM" case.json clean.raw broken.raw
expect_text out 'broken.raw: 1 bad cell'

expect_exit 2 "$PROGRAM" case.json missing.raw
expect_text err 'no such file or folder'

mkdir results
expect_exit 2 "$PROGRAM" case.json results
expect_text err 'folder'

# Only a file can be cut off, though these others have fewer bytes than this case calls for too.
echo '{"grid": [100, 100, 10], "precision": "f32", "fields": [{"name": "p"}]}' > wide.json
head -c 400000 /dev/zero | tr '\000' z > whole.raw
head -c 1000 whole.raw > short.raw
ln -s short.raw link.raw
for last in short.raw link.raw; do
  expect_exit 1 "$PROGRAM" wide.json whole.raw "$last"
  expect_text out "$last: cut off at 1,000 of 400,000 bytes, and left out"
  [ ! -s err ] || { echo "$last: expected no message, but got: $(cat err)"; exit 1; }
done

mkfifo pipe
ln -s missing.raw dangling.raw
for last in results pipe /dev/null missing.raw dangling.raw; do
  expect_exit 2 "$PROGRAM" wide.json whole.raw "$last"
  expect_text err "$last"
  [ ! -s out ] || { echo "$last: expected no report, but got: $(cat out)"; exit 1; }
done

expect_exit 0 "$PROGRAM" --help
expect_text out usage
