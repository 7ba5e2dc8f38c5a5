#!/bin/sh
# However it's spelled, an --out that's a folder, or whose folder isn't there, stops the program
# before any step runs. Any other still gets the times.
. "$(dirname "$0")/helpers.sh"

echo 'a 60s' > slow
echo 'a 1ms' > quick
echo 'a 1ms after a' > cycle
echo 'a' > mistake

mkdir -p tree/folder
echo keep > tree/file
ln -s folder tree/to_folder
ln -s nodir/ tree/to_nodir
ln -s nodir/times tree/into_nodir
ln -s file tree/to_file
ln -s folder/linked tree/to_new
ln -s loop tree/loop
mkfifo pipe

snapshot() { ls -ldi --full-time tree; ls -lAiR --full-time tree; cat tree/file; }

before=$(snapshot)
for name in nodir/times nodir/ nodir/. nodir/../times folder/nodir/times ./nodir/times file/times \
  file/ to_nodir to_nodir/times into_nodir loop/times folder folder/ . .. to_folder; do
  for out in "tree/$name" "$PWD/tree/$name"; do
    for clock in '' --simulate; do
      expect_exit 3 timeout 10 "$PROGRAM" --out "$out" slow $clock
      [ ! -s report ] || complain "a report was printed"
      grep -q "^critpath: .*tree" err || complain "the message doesn't name it: $(cat err)"
    done

    for refused in cycle mistake; do
      expect_exit 2 timeout 10 "$PROGRAM" --out "$out" "$refused"
      grep -q 'cycle\|line 1' err || complain "the input wasn't refused first: $(cat err)"
    done
  done
done

# These pass the check, and the run is stopped before it saves anything.
for out in tree/file tree/new tree/to_file tree/to_new; do
  expect_exit 124 timeout 0.3 "$PROGRAM" --out "$out" slow
done
[ "$(snapshot)" = "$before" ] || complain "a check changed something"

for out in tree/new tree/./dotted tree/folder/../up tree/to_folder/times tree/to_new tree/to_file; do
  expect_exit 0 timeout 10 "$PROGRAM" --out "$out" quick
  expect_text "$out" succeeded
done

# A named pipe's reader would see its end early if the check opened it.
timeout 10 cat pipe > piped &
expect_exit 0 timeout 10 "$PROGRAM" --out pipe quick
wait
expect_text piped succeeded

all_piped() { "$PROGRAM" "$@" 2>&1 3>&1 | cat; }
for out in /dev/stdout /dev/stderr /dev/fd/3; do
  expect_exit 0 all_piped quick --out "$out"
  grep -q '^a.succeeded' report || complain "the times didn't arrive"
done

# A full disk is still found at the end.
if [ -c /dev/full ]; then
  expect_exit 3 timeout 10 "$PROGRAM" --out /dev/full quick
  [ -s report ] || complain "there was no report"
fi
