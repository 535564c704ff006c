#!/bin/sh
# Tries the built program on real processes that print, crash, hang and leave others behind.
set -e
. "$(dirname "$0")/helpers.sh"

make_worker <<'END'
echo $$ >> pids
forges() { echo "pass $token"; echo "pass $token" >&2; printf 'pass\npass ' >&4; false; }
floods() { head -c 20000000 /dev/zero; head -c 20000000 /dev/zero >&4; }
answers_slowly() { printf 'pa' >&4; sleep 0.1; echo "ss $token" >&4; false; }
eats_input() { cat; }
has_no_input() { ! read -r line; }
closes_output() { exec >&- 2>&-; sleep 0.1; }
leaves_daemon() { setsid sleep 100 & echo $! >> pids; }
exits() { sleep 100 & echo $! >> pids; exit 3; }
crashes() { leaves_daemon; kill -KILL $$; }
corrupts() { corrupt=yes; }
dies_if_corrupt() { [ -z "$corrupt" ] || kill -KILL $$; }
jams() { jammed=yes; }
hangs_if_jammed() { [ -z "$jammed" ] || sleep 100; }
talks() { seq -w 10000; false; }
cleans_up() { trap 'sleep 0.2; echo cleaned up; exit' TERM; sleep 100; }
ignores_term() { trap '' TERM; leaves_daemon; sleep 100; }
lingers() { trap 'sleep 0.2; touch lingered' EXIT; }
hangs() { leaves_daemon; touch hanging; yes; }
END

write_list forges floods answers_slowly eats_input leaves_daemon crashes closes_output
run_list 1 sh worker.sh
for name in floods answers_slowly eats_input leaves_daemon closes_output; do
  expect_line out "passed $name"
done
expect_line out 'broken forges'
expect_text out 'was killed by signal 9'
expect_all_ended

# A process is left behind by a worker that exits in a test, and by one that exits after its last.
write_list exits
run_list 1 sh worker.sh
expect_text out 'exited with code 3'
write_list leaves_daemon
run_list 0 sh worker.sh
expect_all_ended

write_list hangs
run_list 1 --timeout 2s --repeats 1 sh worker.sh
expect_text out 'ran out of time'
expect_all_ended

# A victim is traced to its culprit even if it's killed, or hangs.
write_list corrupts dies_if_corrupt jams hangs_if_jammed
run_list 1 -j 1 --timeout 2s --repeats 1 sh worker.sh
grep -v '^passed ' out > rest
diff - rest <<'END'

spoiled dies_if_corrupt
    by corrupts
    The worker was killed by signal 9.
spoiled hangs_if_jammed
    by jams
    The worker ran out of time.

4 tests: 2 passed, 0 broken, 0 erratic, 2 spoiled
END

# The same if the worker itself has become the process that hangs.
write_list x=1 '[ -z "$x" ] || kill -9 $$' y=1 '[ -z "$y" ] || exec sleep 30'
run_list 1 -j 1 --timeout 1s --repeats 1 sh worker.sh
diff - out <<'END'
passed x=1
passed y=1

spoiled [ -z "$x" ] || kill -9 $$
    by x=1
    The worker was killed by signal 9.
spoiled [ -z "$y" ] || exec sleep 30
    by y=1
    The worker ran out of time.

4 tests: 2 passed, 0 broken, 0 erratic, 2 spoiled
END

# A worker can't read the runner's standard input.
write_list has_no_input
echo typed | expect_exit 0 "$PROGRAM" --tests list sh worker.sh

# The last 2,000 bytes are 333 lines of 6 bytes, and the end of the line before them.
write_list talks
run_list 1 sh worker.sh
sed -n 's/^    | //p' out > quoted
seq -w 10000 | tail -c 2000 | diff - quoted

# SIGTERM gives a worker time to clean up, and one that ignores it is killed.
write_list cleans_up ignores_term
expect_exit 1 timeout 60 "$PROGRAM" -j 2 --tests list --timeout 2s --repeats 1 sh worker.sh
expect_line out '    | cleaned up'
expect_line out 'broken ignores_term'
expect_all_ended

write_list lingers
run_list 0 sh worker.sh
test -e lingered

# However the runner ends, its workers and their daemons end too.
write_list hangs
for signal in TERM KILL; do
  rm hanging
  "$PROGRAM" --tests list sh worker.sh &
  eventually test -e hanging
  kill -$signal $!
  eventually all_ended
done
