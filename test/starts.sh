#!/bin/sh
# Tries the built program on workers that don't start, or that stop starting partway through a run.
set -e
. "$(dirname "$0")/helpers.sh"

# The first start to fail is described, and no other.
expect_one_complaint() {
  diff - err <<'END'
spoiled: a worker exited with code 7 before it said that it was ready
    | lock is held
END
}

# A worker that doesn't start is no test's fault.
write_list true
run_list 2+stderr ./missing
expect_text err "can't start a worker"
run_list 2+stderr sh -c 'echo no such module; exit 7'
expect_text err 'a worker exited with code 7 before it said that it was ready'
expect_line err '    | no such module'
run_list 2+stderr sh -c 'echo database not ready >&4; exit 7'
expect_text err 'a worker exited with code 7 before it said that it was ready'

# Nor is one that stops starting halfway, whether that's in the dealing or in a retry.
make_worker <<'END'
echo $$ >> pids
[ -e started ] && { echo "lock is held"; exit 7; }
touch started
exits() { sleep 100 & echo $! >> pids; exit 3; }
END
for names in 'exits true' 'true false'; do
  rm -f started
  write_list $names
  run_list 2+stderr -j 1 sh worker.sh
  expect_one_complaint
  expect_text out '0 broken, 0 erratic, 0 spoiled'
  expect_line out "unjudged ${names#* }"
done
expect_all_ended

make_worker <<'END'
[ -e lock ] && { echo "lock is held"; exit 7; }
END

# A test crashes, and its worker can't be replaced.
write_list true false 'touch lock; exit 3' ': late'
run_list 2+stderr -j 1 sh worker.sh
expect_one_complaint
diff - out <<'END'
passed true

unjudged false
    It failed, and no worker could be started to find out why.
    The worker reported a failure.
unjudged touch lock; exit 3
    It failed, and no worker could be started to find out why.
    The worker exited with code 3.
unjudged : late
    It was never run, because no worker could be started.

4 tests: 1 passed, 0 broken, 0 erratic, 0 spoiled, 3 unjudged
END

# The lock is still there, so now no worker ever gets ready.
write_list true
run_list 2+stderr -j 1 sh worker.sh
expect_one_complaint
diff /dev/null out
rm lock

# A retry leaves the lock, after two failures have been judged.
write_list false x=1 '[ -z "$x" ]' \
  'if [ -z "$x" ]; then touch lock; else echo dealt; fi; false' '! true'
run_list 2+stderr -j 1 sh worker.sh
expect_one_complaint
diff - out <<'END'
passed x=1

broken false
    It fails alone too.
    The worker reported a failure.

spoiled [ -z "$x" ]
    by x=1
    The worker reported a failure.

unjudged if [ -z "$x" ]; then touch lock; else echo dealt; fi; false
    It failed, and no worker could be started to find out why.
    The worker reported a failure.
    | dealt
unjudged ! true
    It failed, and no worker could be started to find out why.
    The worker reported a failure.

5 tests: 1 passed, 1 broken, 0 erratic, 1 spoiled, 2 unjudged
END
rm lock

# Only one worker can run at a time, which is enough to judge every test.
make_worker <<'END'
mkdir lock 2> /dev/null || { echo "lock is held"; exit 7; }
trap 'rmdir lock' EXIT
END
write_list 'sleep 0.5' 'sleep 0.4; false' 'sleep 0.3'
run_list 1+stderr -j 3 sh worker.sh
expect_one_complaint
diff - out <<'END'
passed sleep 0.5
passed sleep 0.3

broken sleep 0.4; false
    It fails alone too.
    The worker reported a failure.

3 tests: 2 passed, 1 broken, 0 erratic, 0 spoiled
END

# The worker's program is gone, so there's no process to wait for.
{ echo '#!/bin/sh'; cat worker.sh; } > vanishing
chmod +x vanishing
write_list true 'rm vanishing; false'
run_list 2+stderr -j 1 ./vanishing
expect_text err "can't start a worker"
expect_line out '2 tests: 1 passed, 0 broken, 0 erratic, 0 spoiled, 1 unjudged'

# There aren't enough open files for every job, and those that start take all the tests.
make_worker < /dev/null
seq -f 'sleep 0.1 # %g' 100 > list
(ulimit -n 128; run_list 0+stderr -j 100 sh worker.sh)
expect_line out '100 tests: 100 passed, 0 broken, 0 erratic, 0 spoiled'
expect_text err "can't start a worker"
[ "$(wc -l < err)" = 1 ]
