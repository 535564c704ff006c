#!/bin/sh
# Tries the built program on a long history, and on more workers than it may have open files.
set -e
. "$(dirname "$0")/helpers.sh"

make_worker <<'END'
loads() { loaded=yes; }
fires() { fired=$loaded; }
victim() { [ -z "$fired" ]; }
needy() { [ -n "$loaded" ]; }
crashes() { exit 1; }
END

seq -f 'true %g' 10000 | sed -e '2000a loads' -e '7000a fires' -e '$a victim' > list
run_list 1 -j 1 sh worker.sh
grep -v '^passed ' out > rest
diff - rest <<'END'

spoiled victim
    by loads
    by fires
    The worker reported a failure.

10,003 tests: 10,002 passed, 0 broken, 0 erratic, 1 spoiled
END

# A hunt finds a test at the start that needs one near the end, and a victim that's dealt too soon.
# Its times are kept, so that the last run has many to read.
seq -f 'true %g' 5000 | sed -e '1i needy' -e '1i victim' -e '2000a fires' -e '4000a loads' > list
expect_exit 1 "$PROGRAM" --hunt -j 4 --tests list sh worker.sh
grep -v '^passed ' out > rest
diff - rest <<'END'

spoiled victim
    by loads
    by fires
    The worker reported a failure.

dependent needy
    needs loads
    It fails alone.
    The worker reported a failure.

5,004 tests: 5,002 passed, 0 broken, 0 erratic, 1 spoiled, 1 dependent
END

{ seq -f 'true %g' 50000; seq -f 'crashes %g' 200; } > list
(ulimit -n 128; expect_exit 1 "$PROGRAM" -j 4 --tests list sh worker.sh)
sed -n -e 's/^passed \(true\)/\1/p' -e 's/^broken \(crashes\)/\1/p' out | diff list -
