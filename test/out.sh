#!/bin/sh
# However it's spelled, an --out that's a folder, or whose folder isn't there, stops the program
# before any step runs. Any other still gets the times. It runs in an empty folder.
set -eu

echo 'a 60s' > slow
echo 'a 1ms' > quick
echo 'a 1ms after a' > cycle
echo 'a' > mistake

mkdir -p tree/folder
echo keep > tree/file
ln -s folder tree/to_folder
ln -s nodir/ tree/to_nodir
ln -s nodir/times tree/into_nodir
ln -s file tree/to_file
ln -s folder/linked tree/to_new
ln -s loop tree/loop
mkfifo pipe

status=0
complain() { echo "--out $out: $1"; status=1; }
snapshot() { ls -ldi --full-time tree; ls -lAiR --full-time tree; cat tree/file; }

# Runs the program with `out` for at most $1 seconds, and expects the exit code $2.
expect_exit() {
  seconds=$1 expected_code=$2
  shift 2
  code=0
  timeout "$seconds" "$PROGRAM" --out "$out" "$@" > report 2> err || code=$?
  [ "$code" = "$expected_code" ] || complain "$*: the exit code was $code: $(cat err)"
}

before=$(snapshot)
for name in nodir/times nodir/ nodir/. nodir/../times folder/nodir/times ./nodir/times file/times \
  file/ to_nodir to_nodir/times into_nodir loop/times folder folder/ . .. to_folder; do
  for out in "tree/$name" "$PWD/tree/$name"; do
    for clock in '' --simulate; do
      expect_exit 10 3 slow $clock
      [ ! -s report ] || complain "a report was printed"
      grep -q "^critpath: .*tree" err || complain "the message doesn't name it: $(cat err)"
    done

    for refused in cycle mistake; do
      expect_exit 10 2 "$refused"
      grep -q 'cycle\|line 1' err || complain "the input wasn't refused first: $(cat err)"
    done
  done
done

# These pass the check, and the run is stopped before it saves anything.
for out in tree/file tree/new tree/to_file tree/to_new; do expect_exit 0.3 124 slow; done
[ "$(snapshot)" = "$before" ] || complain "a check changed something"

for out in tree/new tree/./dotted tree/folder/../up tree/to_folder/times tree/to_new tree/to_file; do
  expect_exit 10 0 quick
  grep -q succeeded "$out" || complain "the times weren't saved"
done

# A named pipe's reader would see its end early if the check opened it.
out=pipe
timeout 10 cat pipe > piped &
expect_exit 10 0 quick
wait
grep -q succeeded piped || complain "the times didn't arrive"

for out in /dev/stdout /dev/stderr /dev/fd/3; do
  "$PROGRAM" quick --out "$out" 2>&1 3>&1 | grep -c '^a.succeeded' > count \
    || complain "the times didn't arrive"
done

# A full disk is still found at the end.
out=/dev/full
if [ -c "$out" ]; then
  expect_exit 10 3 quick
  [ -s report ] || complain "there was no report"
fi

exit "$status"
