#!/bin/sh
# Tests the output and exit codes of the built program, $PROGRAM. It runs in an empty folder.
set -eu

# Runs a command, saves what it prints in the files out and err, and checks its exit code.
expect_exit() {
  expected_code=$1
  shift
  code=0
  "$@" > out 2> err || code=$?
  if [ "$code" != "$expected_code" ]; then
    echo "$*: expected exit code $expected_code, but got $code: $(cat err)"
    exit 1
  fi
}

expect_text() {
  grep -qF -- "$2" "$1" || { echo "expected '$2' in $1, but got: $(cat "$1")"; exit 1; }
}

printf 'a 1ms\nb 2ms after a\n' > build
expect_exit 0 "$PROGRAM" build
expect_text out '2 succeeded'

expect_exit 0 env STET_CORES=1 "$PROGRAM" build --workers 2
expect_text out '2 threads shared 1 core'

expect_exit 0 "$PROGRAM" --out times < build
expect_text out '2 succeeded'
expect_exit 2 "$PROGRAM" --out build < build
expect_text err 'would overwrite'

# A script may read a heading itself, and leave the rest of the file to the program.
{ echo 'name cost'; cat build; } > headed
{ read -r _; expect_exit 2 "$PROGRAM" --out headed; } < headed
expect_text headed 'b 2ms after a'

# The report goes to the file out.
expect_exit 3 "$PROGRAM" build --out out
expect_text err 'critpath: --out would overwrite the report'

expect_exit 2 "$PROGRAM" missing
expect_text err 'no such file or folder'

expect_exit 0 "$PROGRAM" --help
expect_text out usage

# A file of many pieces is read the same way by name, from a redirect and through a pipe.
awk 'BEGIN { for (i = 0; i < 60000; i++) print "s" i " " i % 7 "us" (i % 3 ? " after s" i % 1000 * 3 : "") }' > large
expect_exit 0 "$PROGRAM" large --simulate --out by_name
expect_text out '60,000 succeeded'
expect_exit 0 "$PROGRAM" --simulate --out redirected < large
cat large | expect_exit 0 "$PROGRAM" --simulate --out piped
cat large | expect_exit 0 "$PROGRAM" /dev/stdin --simulate --out piped_by_name
for times in redirected piped piped_by_name; do cmp by_name "$times"; done

printf '\n# the end\ns5 1us' >> large
expect_exit 2 "$PROGRAM" large
expect_text err "line 60003: 's5' is already defined on line 6"

dd if=/dev/null of=huge bs=1 seek=2147483649 2> /dev/null
expect_exit 2 "$PROGRAM" huge
expect_text err "too large"
