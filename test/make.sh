#!/bin/sh
# Starts the built program from the recipes of a parallel build.
set -e
. "$(dirname "$0")/helpers.sh"

needs make
unset MAKEFLAGS GNUMAKEFLAGS MFLAGS MAKELEVEL
make_worker < /dev/null
cat > Makefile <<'END'
MODE = slow
SPOILED = rm -f .spoiled-times.json; "$$PROGRAM" -t list -j 1 $$HUNT sh worker.sh > report || true
check: ; @$(SPOILED)
check_plus: ; +@$(SPOILED)
build: a b
a b: ; @sleep 0.05; $(STEP)
END

# Runs make with these arguments, and compares the report with standard input.
expect_report() {
  cat > expected
  for target in check check_plus; do
    rm -f report
    expect_exit 0 make "$@" $target
    diff expected report
  done
}

printf '%s\n' 'make build' true > list
cat > both_passed <<'END'
passed make build
passed true

2 tests: 2 passed, 0 broken, 0 erratic, 0 spoiled
END
expect_report < both_passed
expect_report -j2 < both_passed

# The outer build's variables and other options reach a test's.
expect_report -j2 'MODE=very fast' 'STEP=[ "$(MODE)" = "very fast" ]' < both_passed
expect_report -j2 -i STEP=false < both_passed

# A real culprit is still found, by the workers of the sweeps and the replays.
printf '%s\n' '[ -z "$x" ]' 'make build' x=1 > list
export HUNT=--hunt
expect_report -j4 <<'END'
passed make build
passed x=1

spoiled [ -z "$x" ]
    by x=1
    The worker reported a failure.

3 tests: 2 passed, 0 broken, 0 erratic, 1 spoiled
END
