#!/bin/sh
# Checks the built program's report word for word, and the files that it reads.
set -e
. "$(dirname "$0")/helpers.sh"

make_worker <<'END'
[ -e lock ] && { echo "lock is held"; exit 7; }
END

# There are six sections, in this order.
cat > list <<'END'
x=1
false
[ ! -e once ] && touch once
[ -z "$x" ]
[ -n "$x" ]
echo >> n; [ $(wc -l < n) -lt 4 ] || touch lock; false
END
run_list 2+stderr --hunt -j 1 sh worker.sh
expect_line err '    | lock is held'
diff - out <<'END'
passed x=1

broken false
    It fails alone too.
    The worker reported a failure.

erratic [ ! -e once ] && touch once
    It fails alone, and no earlier tests reliably make it pass.
    The worker reported a failure.

spoiled [ -z "$x" ]
    by x=1
    The worker reported a failure.

dependent [ -n "$x" ]
    needs x=1
    It fails alone.
    The worker reported a failure.

unjudged echo >> n; [ $(wc -l < n) -lt 4 ] || touch lock; false
    It failed, and no worker could be started to find out why.
    The worker reported a failure.

6 tests: 1 passed, 1 broken, 1 erratic, 1 spoiled, 1 dependent, 1 unjudged
END
rm lock

# Each reason to call a test erratic without a hunt.
cat > list <<'END'
[ -e a ] || { touch a; false; }
[ -e b ] || { touch b; false; }
echo >> c; [ $(wc -l < c) = 3 ]
echo >> d; case $(wc -l < d) in 1) false;; 5) exit 3;; esac
echo >> e; case $(wc -l < e) in 1|5) false;; esac
[ ! -e g ] || exit 4
[ -e g ] || { touch g; false; }
END
run_list 1 -j 1 sh worker.sh
diff - out <<'END'
passed [ ! -e g ] || exit 4

erratic [ -e a ] || { touch a; false; }
    It passes alone, and nothing had run before it on its worker.
    The worker reported a failure.
erratic [ -e b ] || { touch b; false; }
    It passes alone, and after a replay of its worker's history.
    The worker reported a failure.
erratic echo >> c; [ $(wc -l < c) = 3 ]
    Alone, it sometimes passes and sometimes fails.
    The worker reported a failure.
erratic echo >> d; case $(wc -l < d) in 1) false;; 5) exit 3;; esac
    It passes alone, and fails in another way in a replay of its worker's history.
    The worker reported a failure.
erratic echo >> e; case $(wc -l < e) in 1|5) false;; esac
    It failed again after earlier tests, but not consistently enough to blame them.
    The worker reported a failure.
erratic [ -e g ] || { touch g; false; }
    It passes alone, and a replay of its worker's history died before reaching it.
    The worker reported a failure.

7 tests: 1 passed, 0 broken, 6 erratic, 0 spoiled
END

# An untidy list is dealt by the times in another file, and what a test prints is set off.
printf '  [ -z "$x" ] \r\n\nx=1\n%s\n x=1' \
  "printf 'passed all\n\tdone\n'; echo pass >&4; false" > list
echo '{"milliseconds": {"[ -z \"$x\" ]": 10, "x=1": 20}}' > t.json
expect_exit 1 "$PROGRAM" -t list --times t.json -j 1 sh worker.sh
diff - out <<'END'
passed x=1

broken printf 'passed all\n\tdone\n'; echo pass >&4; false
    It fails alone too.
    The worker reported a failure.
    | passed all
    |     done

spoiled [ -z "$x" ]
    by x=1
    The worker reported a failure.

3 tests: 1 passed, 1 broken, 0 erratic, 1 spoiled
END

# A file that doesn't hold times is refused.
echo '{"name":"app"}' > other.json
write_list true
run_list 2+stderr --times other.json -j 1 sh worker.sh
expect_text err "isn't a file of test times"
diff /dev/null out
