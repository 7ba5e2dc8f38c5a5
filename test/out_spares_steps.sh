#!/bin/sh
# However the steps' file reaches the program, --out is refused just when it names that file, by
# any of its names.
. "$(dirname "$0")/helpers.sh"

printf '# a build\na 1ms\nb 2ms after a\n' > original
cp original build
ln -s build soft_link
ln build hard_link

by_name() { "$PROGRAM" build "$@"; }
by_link() { "$PROGRAM" soft_link "$@"; }
by_descriptor() { "$PROGRAM" /dev/fd/3 "$@" 3< build; }
redirected() { "$PROGRAM" "$@" < build; }
redirected_by_name() { "$PROGRAM" /dev/stdin "$@" < build; }
open_for_writing_too() { "$PROGRAM" "$@" <> build; }
partly_read() { { read -r _; "$PROGRAM" "$@"; } < build; }

expect_steps_kept() { cmp -s original build || complain "the steps were replaced"; }

for way in by_name by_link by_descriptor redirected redirected_by_name open_for_writing_too \
  partly_read; do
  for out in build "$PWD/build" soft_link hard_link; do
    expect_exit 2 "$way" --out "$out"
    expect_text err 'would overwrite the steps'
    expect_steps_kept
  done

  cp original times
  expect_exit 0 "$way" --out times
  expect_text times succeeded
  expect_steps_kept
done

# Steps that come through a pipe have no file to protect.
cat build | "$PROGRAM" --out times > report

# Writing to a device, such as a terminal, replaces nothing that was read from it.
"$PROGRAM" --out /dev/null <> /dev/null > report
