#!/bin/sh
# Tries the built program's hunts on real processes.
set -e
. "$(dirname "$0")/helpers.sh"

make_worker < /dev/null

# The tests are dealt by their times, and then swept in the order of the list and in reverse.
cat > .spoiled-times.json <<'END'
{"milliseconds": {"printf c >> runs": 30, "printf a >> runs": 20, "printf b >> runs": 10}}
END
write_list 'printf a >> runs' 'printf b >> runs' 'printf c >> runs'
run_list 0 --hunt -j 1 sh worker.sh
diff - out <<'END'
passed printf a >> runs
passed printf b >> runs
passed printf c >> runs

3 tests: 3 passed, 0 broken, 0 erratic, 0 spoiled
END
[ "$(cat runs)" = cababccba ]

# A victim is listed before its culprit.
write_list '[ -z "$x" ]' true x=1
run_list 1 --hunt -j 1 sh worker.sh
diff - out <<'END'
passed true
passed x=1

spoiled [ -z "$x" ]
    by x=1
    The worker reported a failure.

3 tests: 2 passed, 0 broken, 0 erratic, 1 spoiled
END

# One victim is only reached after another has ended the sweep's first worker.
write_list '[ -z "$y" ]' y=1 '[ -z "$x" ] || exit 4' 'exit 3' x=1
run_list 1 --hunt -j 1 sh worker.sh
diff - out <<'END'
passed y=1
passed x=1

broken exit 3
    It fails alone too.
    The worker exited with code 3.

spoiled [ -z "$y" ]
    by y=1
    The worker reported a failure.
spoiled [ -z "$x" ] || exit 4
    by x=1
    The worker exited with code 4.

5 tests: 2 passed, 1 broken, 0 erratic, 2 spoiled
END

# One test needs another, and a broken one spoils a third, whichever workers they're dealt to.
write_list y=1 '[ -n "$y" ]' 'x=1; false' '[ -z "$x" ]'
run_list 1 --hunt -j 3 sh worker.sh
diff - out <<'END'
passed y=1

broken x=1; false
    It fails alone too.
    The worker reported a failure.

spoiled [ -z "$x" ]
    by x=1; false
    The worker reported a failure.

dependent [ -n "$y" ]
    needs y=1
    It fails alone.
    The worker reported a failure.

4 tests: 1 passed, 1 broken, 0 erratic, 1 spoiled, 1 dependent
END

# A test needs two others in order, and is dealt before them.
cat > .spoiled-times.json <<'END'
{"milliseconds": {"a=1": 1, ": idle": 2, "b=$a": 3, "[ \"$b\" = 1 ] || { echo no b; false; }": 4}}
END
write_list a=1 ': idle' 'b=$a' '[ "$b" = 1 ] || { echo no b; false; }'
run_list 1 --hunt -j 1 sh worker.sh
diff - out <<'END'
passed a=1
passed : idle
passed b=$a

dependent [ "$b" = 1 ] || { echo no b; false; }
    needs a=1
    needs b=$a
    It fails alone.
    The worker reported a failure.
    | no b

4 tests: 3 passed, 0 broken, 0 erratic, 0 spoiled, 1 dependent
END

# A test passes just once.
write_list true '[ ! -e once ] && touch once'
run_list 1 --hunt -j 1 sh worker.sh
diff - out <<'END'
passed true

erratic [ ! -e once ] && touch once
    It fails alone, and no earlier tests reliably make it pass.
    The worker reported a failure.

2 tests: 1 passed, 0 broken, 1 erratic, 0 spoiled
END

# A test only passes in another's replay, once the test that undoes its helper has been dropped.
write_list 'x=1; a=1' x= 'b=1; [ -n "$x" ]' '[ "$a$b" != 11 ]'
run_list 1 --hunt -j 1 sh worker.sh
diff - out <<'END'
passed x=1; a=1
passed x=

spoiled [ "$a$b" != 11 ]
    by x=1; a=1
    by b=1; [ -n "$x" ]
    The worker reported a failure.

dependent b=1; [ -n "$x" ]
    needs x=1; a=1
    It fails alone.
    The worker reported a failure.

4 tests: 2 passed, 0 broken, 0 erratic, 1 spoiled, 1 dependent
END

# One run finds all ten victims and five dependent tests among 200, whatever times the last saved.
for n in 1 2 3 4 5 6 7 8 9 10; do
  printf '%s\n' "x$n=1" "[ -z \"\$x$n\" ]"
  [ "$n" -gt 5 ] || printf '%s\n' "y$n=1" "[ -n \"\$y$n\" ]"
done > special
seq -f ': %g' 170 | cat - special | awk '{ print NR * 77 % 200, $0 }' | sort -n | cut -d ' ' -f 2- > list
for _ in 1 2; do
  expect_exit 1 "$PROGRAM" --hunt -j 4 sh worker.sh < list
  expect_line out '200 tests: 185 passed, 0 broken, 0 erratic, 10 spoiled, 5 dependent'
done
rm .spoiled-times.json

# No worker will start for the second sweep.
make_worker <<'END'
echo >> starts
[ $(wc -l < starts) -le 2 ] || { echo "lock is held"; exit 7; }
END
write_list true false
run_list 2+stderr --hunt -j 1 sh worker.sh
expect_line err '    | lock is held'
diff - out <<'END'
unjudged true
    It passed, and no worker could be started to finish the hunt.
unjudged false
    It failed, and no worker could be started to find out why.
    The worker reported a failure.

2 tests: 0 passed, 0 broken, 0 erratic, 0 spoiled, 2 unjudged
END

# Nor will one as a test's helpers are sought.
make_worker <<'END'
[ -e lock ] && { echo "lock is held"; exit 7; }
END
write_list x=1 'echo >> n; [ $(wc -l < n) -lt 7 ] || touch lock; [ -n "$x" ]' false
run_list 2+stderr --hunt -j 1 sh worker.sh
expect_line err '    | lock is held'
diff - out <<'END'
passed x=1

unjudged echo >> n; [ $(wc -l < n) -lt 7 ] || touch lock; [ -n "$x" ]
    It failed, and no worker could be started to find out why.
    The worker reported a failure.
unjudged false
    It failed, and no worker could be started to find out why.
    The worker reported a failure.

3 tests: 1 passed, 0 broken, 0 erratic, 0 spoiled, 2 unjudged
END
