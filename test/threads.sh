#!/bin/sh
# Runs large graphs on real threads, and checks each step's times against the file with awk, which
# shares no code with the program.
. "$(dirname "$0")/helpers.sh"

# Prints $1 tiny steps. Each needs up to three of the $2 steps before it, and step $3 fails.
random_graph() {
  awk -v count="$1" -v reach="$2" -v failing="$3" 'BEGIN {
    srand(1)
    for (i = 0; i < count; i++) {
      line = "s" i " " int(rand() * 4) "us" (i == failing ? " fails" : "")
      needs = i == 0 ? 0 : int(rand() * 4)
      if (needs > 0) line = line " after"
      for (; needs > 0; needs--) line = line " s" (i - 1 - int(rand() * (i < reach ? i : reach)))
      print line
    }
  }'
}

# Runs the file `graph`, in which prerequisites come first, with the given exit code and options.
run_and_check() {
  exit_code=$1
  shift
  expect_exit "$exit_code" "$PROGRAM" graph --out times "$@"
  [ "$(wc -l < times)" -eq "$(($(wc -l < graph) + 1))" ]

  tail -n +2 times | paste - graph | awk -F '\t' '
    function reject(why) { print $1 " " why; exit 1 }
    {
      words = split($8, word, " ")
      fails = word[3] == "fails"
      expected = fails ? "failed" : "succeeded"
      for (i = 4 + fails; i <= words; i++) {
        need = substr(word[i], 2) + 0
        if (end[need] < 0) expected = "skipped"
        else if ($2 != "skipped" && $5 < end[need]) reject("started before " word[i] " ended")
      }

      if ($1 != word[1] || $2 != expected) reject($2 ", but should have " expected)
      if ($2 != "skipped" && $6 - $5 < word[2] + 0) reject("took less than its cost")
      end[NR - 1] = $2 == "succeeded" ? $6 + 0 : -1
    }'
}

# A narrow graph keeps the workers falling asleep and waking each other.
random_graph 20000 6 15000 > graph
for workers in 1 2 8 256; do
  run_and_check 1 --workers "$workers"
  run_and_check 1 --workers "$workers" --fuse 0s
done

random_graph 1000000 1000000 20 > graph
run_and_check 1 --workers 4
grep -q '^1,000,000 steps on 4 threads' report

# A chain of a million steps mustn't exhaust a stack, and is fused fifty steps at a time.
awk 'BEGIN { print "s0 1us"; for (i = 1; i < 1000000; i++) print "s" i " 1us after s" i - 1 }' > graph
run_and_check 0 --workers 4
grep -q '(20,000 handovers)' report

# Nor may a cycle of that length, and all of it is shown.
sed '1s/$/ after s999999/' graph | expect_exit 2 "$PROGRAM"
[ ! -s report ]
[ "$(grep -c ' needs ' err)" = 1000000 ]

# Sleeping workers are woken, and run side by side: all four steps start before any of them ends.
printf 's0 50000us\n' > graph
for step in 1 2 3 4; do echo "s$step 1000000us after s0" >> graph; done
run_and_check 0 --workers 4
last_start=$(tail -n 4 times | cut -f 5 | sort -n | tail -n 1)
first_end=$(tail -n 4 times | cut -f 6 | sort -n | head -n 1)
[ "$last_start" -lt "$first_end" ]
