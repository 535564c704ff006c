# Helpers for the scripts here, which run the built program, $PROGRAM, in an empty folder.

# Runs a command, saves what it prints in the files out and err, and checks its exit code. A
# run that finishes, and so exits with 0 or 1, has to leave standard error empty.
expect_exit() {
  expected_code=$1
  shift
  code=0
  "$@" > out 2> err || code=$?
  if [ "$code" != "$expected_code" ]; then
    echo "$*: expected exit code $expected_code, but got $code: $(cat err)"
    exit 1
  fi
  if [ "$code" -lt 2 ] && [ -s err ]; then
    echo "$*: expected nothing on standard error, but got: $(cat err)"
    exit 1
  fi
}

expect_text() {
  grep -qF -- "$2" "$1" || { echo "expected '$2' in $1, but got: $(cat "$1")"; exit 1; }
}

expect_line() {
  grep -qxF -- "$2" "$1" || { echo "expected the line '$2' in $1, but got: $(cat "$1")"; exit 1; }
}

# Waits up to 10 seconds for a command to succeed.
eventually() {
  tries=0
  until "$@"; do
    tries=$((tries + 1))
    [ "$tries" -lt 100 ] || { echo "never happened: $*"; exit 1; }
    sleep 0.1
  done
}

# Writes worker.sh, which begins with what's on standard input, and whose tests are shell commands.
make_worker() {
  cat > worker.sh
  cat >> worker.sh <<'END'
echo ready >&4
while read -r token name <&3; do
  if eval "$name"; then echo "pass $token" >&4; else echo "fail $token" >&4; fi
done
END
}

# Skips the script if a program is missing.
needs() {
  command -v "$1" > /dev/null || { echo "this needs $1" > "$SKIP_FILE"; exit 0; }
}
