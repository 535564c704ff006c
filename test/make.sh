#!/bin/sh
# Starts the built program from the recipes of a parallel build.
set -e
. "$(dirname "$0")/helpers.sh"

needs make
unset MAKEFLAGS GNUMAKEFLAGS MFLAGS MAKELEVEL
make_worker < /dev/null
cat > Makefile <<'END'
MODE = slow
SPOILED = rm -f .spoiled-times.json; "$$PROGRAM" -t list -j 1 $$HUNT sh worker.sh > report || true
check: ; @$(SPOILED)
check_plus: ; +@$(SPOILED)
build: a b
a b: ; @sleep 0.05; $(STEP)
END

# Runs make with these arguments, and compares the report with standard input.
expect_report() {
  cat > expected
  for target in check check_plus; do
    rm -f report
    expect_exit 0 make "$@" $target
    diff expected report
  done
}

write_list 'make build' true
cat > both_passed <<'END'
passed make build
passed true

2 tests: 2 passed, 0 broken, 0 erratic, 0 spoiled
END
expect_report < both_passed
expect_report -j2 < both_passed

# The outer build's variables and other options reach a test's.
expect_report -j2 'MODE=very fast' 'STEP=[ "$(MODE)" = "very fast" ]' < both_passed
expect_report -j2 -i STEP=false < both_passed

# A real culprit is still found, by the workers of the sweeps and the replays.
write_list '[ -z "$x" ]' 'make build' x=1
export HUNT=--hunt
expect_report -j4 <<'END'
passed make build
passed x=1

spoiled [ -z "$x" ]
    by x=1
    The worker reported a failure.

3 tests: 2 passed, 0 broken, 0 erratic, 1 spoiled
END
unset HUNT

# Whatever else make is told, a worker can't tell that the build is parallel: it gets the same
# variables and descriptors as in one that isn't. And there, it gets just the recipe's variables.
cat > Makefile <<'END'
SPOILED = env > recipe; "$$PROGRAM" -t list sh worker.sh > report
check: ; @$(SPOILED)
check_plus: ; +@$(SPOILED)
check_nested: ; @$(MAKE) check
END
write_list 'env > seen; ls /proc/$$/fd > descriptors'

# Sorts variables, apart from those that Stet keeps for itself.
variables() { grep -av '^STET_' "$1" | LC_ALL=C sort; }

expect_as_serial() {
  for target in check check_plus check_nested; do
    expect_exit 0 make "$@" $target
    variables recipe > expected
    variables seen | diff -a expected -
    mv descriptors expected_descriptors
    for jobs in -j2 -j --jobs=16; do
      rm seen
      expect_exit 0 make $jobs "$@" $target
      variables seen | diff -a expected -
      diff expected_descriptors descriptors
    done
  done
}

expect_as_serial
expect_as_serial -iks
expect_as_serial -l 900 -Otarget --no-print-directory
expect_as_serial -I 'a -j3' -I 'b\' --eval 'X = a --jobserver-auth=3,4'
expect_as_serial -k 'X=a  -j3 --jobserver-auth=3,4 \ $$b' 'Y=ends\' 'Z=-- '
expect_as_serial "X=$(printf 'a\tb\n-j2 \303\251 \377')"

# With no build around the runner, the jobs that the user asks for still reach a test's own.
write_list '[ "$MAKEFLAGS" = -j8 ] && [ -z "${MFLAGS+set}" ]'
expect_exit 0 env MAKEFLAGS=-j8 "$PROGRAM" -t list sh worker.sh
