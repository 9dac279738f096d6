#!/bin/sh
# Tests the output and exit codes of the built program, $PROGRAM. It runs in an empty folder.
set -eu

# Runs a command, saves what it prints in the files out and err, and checks its exit code.
expect_exit() {
  expected_code=$1
  shift
  code=0
  "$@" > out 2> err || code=$?
  if [ "$code" != "$expected_code" ]; then
    echo "$*: expected exit code $expected_code, but got $code: $(cat err)"
    exit 1
  fi
}

expect_text() {
  grep -qF -- "$2" "$1" || { echo "expected '$2' in $1, but got: $(cat "$1")"; exit 1; }
}

# One section, of component 7, which has the 7 bytes at offset 24.
printf 'FWIM\1\0\0\0\1\0\0\0\30\0\0\0\7\0\0\0\7\0\0\0the GPL' > fw
printf 'GPL\n' > markers

expect_exit 0 "$PROGRAM" fw markers
expect_text out '0x0000001c  "GPL"  section 0 (component 7)'

mv out expected
cat fw | expect_exit 0 "$PROGRAM" /dev/stdin markers
diff expected out

# An option's value isn't taken for one of the two files that the tool may read.
expect_exit 0 "$PROGRAM" --notices --shortest 7 fw markers
expect_text out 'Notices: 1'
expect_exit 0 "$PROGRAM" fw --shortest 8 markers --notices
expect_text out 'Notices: 0'

head -c 30 fw > truncated
expect_exit 1 "$PROGRAM" truncated markers
expect_text err 'section 0 (component 7) at 0x00000018..0x0000001f runs past'

expect_exit 2 "$PROGRAM" missing markers
expect_text err 'no such file or folder'

# A warning comes after the whole report.
printf ' GPL\n' > spaced
expect_exit 0 sh -c '"$PROGRAM" fw spaced 2>&1'
tail -n 1 out > last
expect_text last 'fw-notices: warning: the marker " GPL" begins with a space'

if [ -w /dev/full ]; then
  expect_exit 3 sh -c '"$PROGRAM" fw markers > /dev/full'
  expect_text err 'the report is incomplete'

  # A lost report has no warning, and a lost warning changes no exit code.
  expect_exit 3 sh -c '"$PROGRAM" fw spaced > /dev/full'
  if grep warning err; then exit 1; fi
  expect_exit 0 sh -c '"$PROGRAM" fw spaced 2> /dev/full'
  expect_text out 'Hits: 1'
fi

expect_exit 0 "$PROGRAM" --help
expect_text out usage
