#!/bin/sh
# However the steps' file reaches the program, --out is refused just when it names that file, by
# any of its names. It runs in an empty folder.
set -eu

printf '# a build\na 1ms\nb 2ms after a\n' > original
cp original build
ln -s build soft_link
ln build hard_link

by_name() { "$PROGRAM" build "$@"; }
by_link() { "$PROGRAM" soft_link "$@"; }
by_descriptor() { "$PROGRAM" /dev/fd/3 "$@" 3< build; }
redirected() { "$PROGRAM" "$@" < build; }
redirected_by_name() { "$PROGRAM" /dev/stdin "$@" < build; }
open_for_writing_too() { "$PROGRAM" "$@" <> build; }
partly_read() { { read -r _; "$PROGRAM" "$@"; } < build; }

status=0
complain() { echo "$way --out $out: $1"; status=1; }

# Runs `way` with `out`, and checks the exit code, and that the steps are still there.
expect_exit() {
  cat original > build
  code=0
  "$way" --out "$out" > report 2> err || code=$?
  if ! cmp -s original build; then
    complain "the steps were replaced"
  elif [ "$code" != "$1" ]; then
    complain "the exit code was $code: $(cat err)"
  fi
}

for way in by_name by_link by_descriptor redirected redirected_by_name open_for_writing_too \
  partly_read; do
  for out in build "$PWD/build" soft_link hard_link; do
    ln -f build hard_link
    expect_exit 2
    [ "$code" != 2 ] || grep -q 'would overwrite' err || complain "$(cat err)"
  done

  out=times
  cp original times
  expect_exit 0
  grep -q succeeded times || complain "the times weren't saved"
done

# Steps that come through a pipe have no file to protect.
cat build | "$PROGRAM" --out times > report

# Writing to a device, such as a terminal, replaces nothing that was read from it.
"$PROGRAM" --out /dev/null <> /dev/null > report

exit "$status"
