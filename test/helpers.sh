# What the shell scripts share. Each runs in an empty folder, with the built program in $PROGRAM.
set -eu

last_command=

# Fails the script, and says which command the message is about.
complain() {
  echo "$last_command: $1"
  exit 1
}

# expect_exit CODE COMMAND...
# Runs the command, saves what it prints in the files `report` and `err`, and checks its exit code.
expect_exit() {
  expected_code=$1
  shift
  last_command=$* code=0
  "$@" > report 2> err || code=$?
  [ "$code" = "$expected_code" ] || complain "it exited with $code, not $expected_code: $(cat err)"
}

# expect_text FILE TEXT
expect_text() {
  grep -qF -- "$2" "$1" || complain "expected '$2' in $1, but got: $(cat "$1")"
}
