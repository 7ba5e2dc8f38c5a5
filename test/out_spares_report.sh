#!/bin/sh
# However standard output reaches a file, --out never takes the report from it, or what it held. A
# name of that file is refused, and a name of a stream adds the times.
. "$(dirname "$0")/helpers.sh"

echo 'a 60s' > slow
echo 'a 1ms' > quick
echo 'a 1ms after a' > cycle
echo 'a' > mistake
"$PROGRAM" quick --simulate --out times > printed

# Some of these names look like a stream's.
mkdir dev fd
hard_links='hard stdout 1 dev/stdout fd/1'
ln -s log soft
ln -s "$PWD/log" absolute
ln -s ../soft dev/to_soft
ln -s hard to_hard
ln -s stdout to_namesake
ln -s 1 to_number
ln -s . here
ln -s /dev/stdout to_stdout
ln -s to_stdout twice_to_stdout
ln -s /dev//stderr to_stderr
ln -s /proc/self/fd/3 to_descriptor
ln -s /dev devices
ln -s /dev/fd descriptors

appended() { "$PROGRAM" "$@" >> log 3>&1; }
emptied() { "$PROGRAM" "$@" > log 3>&1; }
through_link() { "$PROGRAM" "$@" >> soft 3>> log; }
with_errors() { "$PROGRAM" "$@" >> log 2>&1; }
opened_twice() { "$PROGRAM" "$@" > log 2> log; }

# Runs `way` with `out` and the other arguments. It expects the exit code $1, and that log has
# gained just the files in $2.
expect_log() {
  exit_code=$1 gained=$2
  shift 2
  echo keep > log
  for name in $hard_links; do ln -f log "$name"; done
  case $way in emptied | opened_twice) ;; *) cat log ;; esac > expected
  cat /dev/null $gained >> expected
  expect_exit "$exit_code" "$way" --out "$out" "$@"
  cmp -s expected log || complain "log isn't as it should be"
  for name in $hard_links; do [ log -ef "$name" ] || complain "$name is no longer log"; done
}

for way in appended emptied through_link; do
  for out in log "$PWD/log" ./log dev/../log "/dev/..$PWD/log" here/log $hard_links \
    soft absolute dev/to_soft to_hard to_namesake to_number twice_to_stdout; do
    expect_log 3 '' quick --simulate
    [ "$(cat err)" = 'critpath: --out would overwrite the report' ] || complain "$(cat err)"
    for refused in cycle mistake; do expect_log 2 '' "$refused"; done
  done

  for out in /dev/stdout /dev//stdout /dev/../dev/stdout /dev/fd/1 /proc/self/fd/1 /dev/fd/3 \
    to_stdout to_descriptor devices/stdout descriptors/1; do
    expect_log 0 'printed times' quick --simulate
  done

  out=other
  expect_log 0 printed quick --simulate
  cmp -s times other || complain "the times weren't saved"
done

for way in with_errors opened_twice; do
  for out in /dev/stdout /dev/stderr /dev/fd/2 to_stderr; do
    expect_log 0 'printed times' quick --simulate
  done
done

# The refusal doesn't wait for the steps, but the steps' own file comes first.
appended_in_time() { timeout 10 "$PROGRAM" "$@" >> log; }
expect_exit 3 appended_in_time slow --out log
appended_to_steps() { "$PROGRAM" "$@" >> quick; }
expect_exit 2 appended_to_steps quick --out quick
expect_text err 'would overwrite the steps'

# Writing to a device or a pipe replaces nothing.
"$PROGRAM" quick --out /dev/null > /dev/null
mkfifo pipe
timeout 10 cat pipe > piped &
into_pipe() { "$PROGRAM" "$@" > pipe; }
expect_exit 0 into_pipe quick --simulate --out pipe
wait
cat printed times | cmp -s - piped || complain "the times didn't follow the report"
