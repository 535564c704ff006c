#!/bin/sh
# Tries the demo's worker on suites that print, or that tamper with standard output and error.
set -e
. "$(dirname "$0")/helpers.sh"

needs python3
cp "$(dirname "$0")/../demo/unittest_worker.py" .
unset PYTHONUNBUFFERED
export PYTHONDONTWRITEBYTECODE=1

# What tests print, and what they do to the streams, changes neither the list nor any verdict.
cat > test_noisy.py <<'END'
import io, sys, unittest

print("loading", end="")

class Noisy(unittest.TestCase):
    def test_first(self): pass
    def test_rewraps(self): sys.stdout = io.TextIOWrapper(sys.stdout.detach(), encoding="utf-8")
END
python3 unittest_worker.py --list > list 2> /dev/null
run_list 0 -j 1 python3 unittest_worker.py
expect_line out 'passed test_noisy.Noisy.test_first'
expect_line out 'passed test_noisy.Noisy.test_rewraps'

# The same for each way to use each stream. A failed test's own output is quoted, and no other's.
for stream in sys.stdout sys.stderr; do
  for deed in "$stream.write('stray')" "os.write($stream.fileno(), b'stray')" "$stream.close()" \
    "$stream.detach()" "$stream = None" "os.close($stream.fileno())"; do
    cat > test_noisy.py <<END
import os, sys, unittest

if "--list" in sys.argv and "stray" in "$deed": $deed

class Noisy(unittest.TestCase):
    def test_1(self): print("last words", file=$stream); os._exit(1)
    def test_2(self): $deed
    def test_3(self): self.fail("the reason")
END
    python3 unittest_worker.py --list > list 2> /dev/null
    seq -f 'test_noisy.Noisy.test_%g' 3 | diff - list
    run_list 1 -j 1 --repeats 1 python3 unittest_worker.py
    expect_line out '    | last words'
    expect_line out 'passed test_noisy.Noisy.test_2'
    expect_line out '    | Traceback (most recent call last):'
    expect_line out '    | AssertionError: the reason'
    expect_line out '3 tests: 1 passed, 2 broken, 0 erratic, 0 spoiled'
  done
done
