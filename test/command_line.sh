#!/bin/sh
# Checks the built program's output and exit codes, and each way of giving it a file.
. "$(dirname "$0")/helpers.sh"

printf 'a 1ms\nb 2ms after a\n' > build
expect_exit 0 "$PROGRAM" build
expect_text report '2 succeeded'

expect_exit 0 env STET_CORES=1 "$PROGRAM" build --workers 2
expect_text report '2 threads shared 1 core'

expect_exit 0 "$PROGRAM" --out times < build
expect_text report '2 succeeded'

expect_exit 2 "$PROGRAM" missing
expect_text err 'no such file or folder'

expect_exit 0 "$PROGRAM" --help
expect_text report usage

# A file of many pieces is read the same way by name, from a redirect and through a pipe.
awk 'BEGIN { for (i = 0; i < 60000; i++) print "s" i " " i % 7 "us" (i % 3 ? " after s" i % 1000 * 3 : "") }' > large
expect_exit 0 "$PROGRAM" large --simulate --out by_name
expect_text report '60,000 succeeded'
expect_exit 0 "$PROGRAM" --simulate --out redirected < large
cat large | expect_exit 0 "$PROGRAM" --simulate --out piped
cat large | expect_exit 0 "$PROGRAM" /dev/stdin --simulate --out piped_by_name
for times in redirected piped piped_by_name; do cmp by_name "$times"; done

printf '\n# the end\ns5 1us' >> large
expect_exit 2 "$PROGRAM" large
expect_text err "line 60003: 's5' is already defined on line 6"

dd if=/dev/null of=huge bs=1 seek=2147483649 2> /dev/null
expect_exit 2 "$PROGRAM" huge
expect_text err "too large"
