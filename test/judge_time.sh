#!/bin/sh
# Tries the built program's limit on judging, on real processes.
set -e
. "$(dirname "$0")/helpers.sh"

make_worker < /dev/null

# The limit isn't reached, even if it's longer than the clock can count.
write_list '[ -z "$x" ]' x=1 '[ -n "$x" ]' false
for time in 1m 300000000h; do
  run_list 1 --hunt --judge-time $time -j 1 sh worker.sh
  diff - out <<'END'
passed x=1

broken false
    It fails alone too.
    The worker reported a failure.

spoiled [ -z "$x" ]
    by x=1
    The worker reported a failure.

dependent [ -n "$x" ]
    needs x=1
    It fails alone.
    The worker reported a failure.

4 tests: 1 passed, 1 broken, 0 erratic, 1 spoiled, 1 dependent
END
done

# With no time, nothing is retried.
write_list true 'printf a >> runs; echo oops; false' 'exit 3'
run_list 2 --judge-time 0s -j 1 sh worker.sh
diff - out <<'END'
passed true

unjudged printf a >> runs; echo oops; false
    It failed, and the time for judging ran out.
    The worker reported a failure.
    | oops
unjudged exit 3
    It failed, and the time for judging ran out.
    The worker exited with code 3.

3 tests: 1 passed, 0 broken, 0 erratic, 0 spoiled, 2 unjudged
END
write_list '[ "$(cat runs)" = a ]'
run_list 0 --judge-time 0s -j 1 sh worker.sh
diff - out <<'END'
passed [ "$(cat runs)" = a ]

1 test: 1 passed, 0 broken, 0 erratic, 0 spoiled
END

# The sweeps are still made.
write_list '[ -z "$x" ]' x=1
run_list 2 --hunt --judge-time 0s -j 1 sh worker.sh
diff - out <<'END'
passed x=1

unjudged [ -z "$x" ]
    It failed, and the time for judging ran out.
    The worker reported a failure.

2 tests: 1 passed, 0 broken, 0 erratic, 0 spoiled, 1 unjudged
END

# A retry hangs, and ignores SIGTERM.
write_list false 'if [ -e seen ]; then trap "" TERM; sleep 30; fi; touch seen; echo first; false' \
  'exit 3' true
run_list 2 --judge-time 1500ms -j 1 sh worker.sh
diff - out <<'END'
passed true

broken false
    It fails alone too.
    The worker reported a failure.

unjudged if [ -e seen ]; then trap "" TERM; sleep 30; fi; touch seen; echo first; false
    It failed, and the time for judging ran out.
    The worker reported a failure.
    | first
unjudged exit 3
    It failed, and the time for judging ran out.
    The worker exited with code 3.

4 tests: 1 passed, 1 broken, 0 erratic, 0 spoiled, 2 unjudged
END

# The time runs out as a test's helpers are sought.
write_list x=1 'echo >> n; [ $(wc -l < n) -lt 7 ] || sleep 30; [ -n "$x" ]' false
run_list 2 --hunt --judge-time 3s -j 1 sh worker.sh
diff - out <<'END'
passed x=1

unjudged echo >> n; [ $(wc -l < n) -lt 7 ] || sleep 30; [ -n "$x" ]
    It failed, and the time for judging ran out.
    The worker reported a failure.
unjudged false
    It failed, and the time for judging ran out.
    The worker reported a failure.

3 tests: 1 passed, 0 broken, 0 erratic, 0 spoiled, 2 unjudged
END

# It's one allowance for all the tests.
write_list 'sleep 0.6; false # a' 'sleep 0.6; false # b'
run_list 2 --judge-time 2700ms -j 1 sh worker.sh
diff - out <<'END'
broken sleep 0.6; false # a
    It fails alone too.
    The worker reported a failure.

unjudged sleep 0.6; false # b
    It failed, and the time for judging ran out.
    The worker reported a failure.

2 tests: 0 passed, 1 broken, 0 erratic, 0 spoiled, 1 unjudged
END

# The dealing and the sweeps take none of it.
write_list 'sleep 1.2' false
run_list 1 --hunt --judge-time 1s -j 1 sh worker.sh
diff - out <<'END'
passed sleep 1.2

broken false
    It fails alone too.
    The worker reported a failure.

2 tests: 1 passed, 1 broken, 0 erratic, 0 spoiled
END

write_list 'touch ran'
for time in soon -1s; do
  run_list 2+stderr --judge-time $time -j 1 sh worker.sh
  expect_text err judge-time
  diff /dev/null out
  [ ! -e ran ]
done

expect_exit 0 "$PROGRAM" --help
expect_text out '--judge-time DURATION'

# Runs the list with a second for judging, which its test `stalls` uses up.
run_stalled() {
  rm -f seen stopped
  run_list 2 --judge-time 1s -j 1 sh worker.sh
  expect_prompt_report
  expect_all_ended
}

make_worker <<'END'
stalls() {
  [ -e seen ] || { touch seen; return 1; }
  setsid sleep 100 & echo $! >> pids
  trap 'head -c 1000000 /dev/zero; date +%s%N > stopped' TERM
  while :; do eval "$1"; done
}
END

# The worker can still print as it cleans up, and is killed whatever it does then.
for deed in yes 'yes >&4' 'kill -STOP $$'; do
  write_list "stalls '$deed'"
  run_stalled
  expect_line out '    It failed, and the time for judging ran out.'
done

# However many failures are left, and however long their histories are, they don't hold it up.
{ echo "stalls 'sleep 100'"; seq -f 'false %g' 50000; } > list
run_stalled
expect_line out '50,001 tests: 0 passed, 0 broken, 0 erratic, 0 spoiled, 50,001 unjudged'
