# Helpers for the scripts here, which run the built program, $PROGRAM, in an empty folder.

# Runs a command, saves what it prints in the files out and err, and checks how it ends. That's an
# exit code, such as 2, if standard error has to stay empty, and otherwise one such as 2+stderr.
expect_exit() {
  expected_ending=$1
  shift
  ending=0
  "$@" > out 2> err || ending=$?
  [ ! -s err ] || ending=$ending+stderr
  if [ "$ending" != "$expected_ending" ]; then
    echo "$*: expected to end with $expected_ending, but got $ending: $(cat err)"
    exit 1
  fi
}

write_list() { printf '%s\n' "$@" > list; }

# Runs the program on the file list. Its arguments follow the ending, which is as for expect_exit.
# A run that gives a report has to save its times, and they're removed so that the next list is
# dealt in its own order.
run_list() {
  list_ending=$1
  shift
  expect_exit "$list_ending" "$PROGRAM" "$@" < list
  [ ! -s out ] || rm .spoiled-times.json
}

expect_text() {
  grep -qF -- "$2" "$1" || { echo "expected '$2' in $1, but got: $(cat "$1")"; exit 1; }
}

expect_line() {
  grep -qxF -- "$2" "$1" || { echo "expected the line '$2' in $1, but got: $(cat "$1")"; exit 1; }
}

# The report has to have come within 5 seconds of the SIGTERM that ended the judging. A worker notes
# when that was by `date +%s%N > stopped`. This sets $late to the milliseconds that it took.
expect_prompt_report() {
  late=$((($(date +%s%N) - $(cat stopped)) / 1000000))
  [ "$late" -lt 5000 ] || { echo "the report came $late ms after the time was up"; exit 1; }
}

# Whether every process in the file pids has ended. A zombie counts as having ended.
all_ended() {
  for pid in $(cat pids); do
    if grep -qs '^State:.[^Z]' "/proc/$pid/status"; then return 1; fi
  done
}

expect_all_ended() { all_ended || { echo "process $pid is left running"; exit 1; }; }

# Waits up to 10 seconds for a command to succeed.
eventually() {
  tries=0
  until "$@"; do
    tries=$((tries + 1))
    [ "$tries" -lt 100 ] || { echo "never happened: $*"; exit 1; }
    sleep 0.1
  done
}

# Writes worker.sh, which begins with what's on standard input, and whose tests are shell commands.
make_worker() {
  cat > worker.sh
  cat >> worker.sh <<'END'
echo ready >&4
while read -r token name <&3; do
  if eval "$name"; then echo "pass $token" >&4; else echo "fail $token" >&4; fi
done
END
}

# Skips the script if a program is missing.
needs() {
  command -v "$1" > /dev/null || { echo "this needs $1" > "$SKIP_FILE"; exit 0; }
}
