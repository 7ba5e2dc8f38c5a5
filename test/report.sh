#!/bin/sh
# However standard output reaches a file, --out never takes the report from it, or what it held. A
# name of that file is refused, and a name of a stream adds the times. It runs in an empty folder.
set -eu

echo 'a 60s' > slow
echo 'a 1ms' > quick
echo 'a 1ms after a' > cycle
echo 'a' > mistake
"$PROGRAM" quick --simulate --out times > report

# Some of these names look like a stream's.
mkdir dev fd
hard_links='hard stdout 1 dev/stdout fd/1'
ln -s log soft
ln -s "$PWD/log" absolute
ln -s ../soft dev/to_soft
ln -s hard to_hard
ln -s stdout to_namesake
ln -s 1 to_number
ln -s . here
ln -s /dev/stdout to_stdout
ln -s /dev//stderr to_stderr
ln -s /proc/self/fd/3 to_descriptor
ln -s /dev devices
ln -s /dev/fd descriptors

appended() { "$PROGRAM" "$@" >> log 3>&1; }
emptied() { "$PROGRAM" "$@" > log 3>&1; }
through_link() { "$PROGRAM" "$@" >> soft 3>> log; }
with_errors() { "$PROGRAM" "$@" >> log 2>&1; }
opened_twice() { "$PROGRAM" "$@" > log 2> log; }

status=0
complain() { echo "$way --out $out: $1"; status=1; }

# Runs `way` with `out` and the other arguments. It expects the exit code $1, and that log has
# gained just the files in $2.
expect_log() {
  expected_code=$1 gained=$2
  shift 2
  echo keep > log
  for name in $hard_links; do ln -f log "$name"; done
  case $way in emptied | opened_twice) ;; *) cat log ;; esac > expected
  cat /dev/null $gained >> expected
  code=0
  "$way" --out "$out" "$@" 2> err || code=$?
  [ "$code" = "$expected_code" ] || complain "$*: the exit code was $code: $(cat err)"
  cmp -s expected log || complain "$*: log isn't as it should be"
  for name in $hard_links; do [ log -ef "$name" ] || complain "$*: $name is no longer log"; done
}

for way in appended emptied through_link; do
  for out in log "$PWD/log" ./log dev/../log "/dev/..$PWD/log" here/log $hard_links \
    soft absolute dev/to_soft to_hard to_namesake to_number; do
    expect_log 3 '' quick --simulate
    [ "$(cat err)" = 'critpath: --out would overwrite the report' ] || complain "$(cat err)"
    for refused in cycle mistake; do expect_log 2 '' "$refused"; done
  done

  for out in /dev/stdout /dev//stdout /dev/../dev/stdout /dev/fd/1 /proc/self/fd/1 /dev/fd/3 \
    to_stdout to_descriptor devices/stdout descriptors/1; do
    expect_log 0 'report times' quick --simulate
  done

  out=other
  expect_log 0 report quick --simulate
  cmp -s times other || complain "the times weren't saved"
done

for way in with_errors opened_twice; do
  for out in /dev/stdout /dev/stderr /dev/fd/2 to_stderr; do
    expect_log 0 'report times' quick --simulate
  done
done

# The refusal doesn't wait for the steps, but the steps' own file comes first.
way=timeout out=log code=0
timeout 10 "$PROGRAM" slow --out log >> log 2> err || code=$?
[ "$code" = 3 ] || complain "the exit code was $code"
"$PROGRAM" quick --out quick >> quick 2> err || true
grep -q 'would overwrite the steps' err || complain "$(cat err)"

# Writing to a device or a pipe replaces nothing.
"$PROGRAM" quick --out /dev/null > /dev/null
mkfifo pipe
timeout 10 cat pipe > piped &
"$PROGRAM" quick --simulate --out pipe > pipe
wait
way=piped out=pipe
cat report times | cmp -s - piped || complain "the times didn't follow the report"

exit "$status"
