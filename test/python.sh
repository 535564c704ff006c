#!/bin/sh
# Tries the demo's worker on suites that use more of Python than the demo does.
set -e
. "$(dirname "$0")/helpers.sh"

needs python3
cp "$(dirname "$0")/../demo/unittest_worker.py" .
unset PYTHONWARNINGS PYTHONUNBUFFERED
export PYTHONDONTWRITEBYTECODE=1
top=$PWD

new_suite() { mkdir "$top/$1"; cd "$top/$1"; }

# Runs the tests in the file list, with no saved times, and checks the exit code.
run_list() {
  rm -f .spoiled-times.json
  expect_exit "$1" "$PROGRAM" -j 1 --timeout 10s python3 ../unittest_worker.py < list
}

run_suite() {
  python3 ../unittest_worker.py --list > list
  run_list "$1"
}

# An example in the documentation, and a test that's added for each of three values.
new_suite added
cat > lib.py <<'END'
"""
>>> 1 + 1
3
"""
END
cat > test_a.py <<'END'
import doctest, lib
def load_tests(loader, tests, ignore):
    tests.addTests(doctest.DocTestSuite(lib))
    return tests
END
cat > test_b.py <<'END'
import unittest
class Even(unittest.TestCase):
    def __init__(self, method="test_even", n=0):
        super().__init__(method)
        self.n = n
    def test_even(self): self.assertEqual(self.n % 2, 0)
def load_tests(loader, tests, ignore):
    return unittest.TestSuite(Even(n=n) for n in (2, 3, 4))
END
run_suite 1
printf '%s\n' lib test_b.Even.test_even test_b.Even.test_even test_b.Even.test_even | diff - list
expect_line out 'broken lib'
expect_line out '    |     1 + 1'
expect_line out 'broken test_b.Even.test_even'
expect_line out '    | AssertionError: 1 != 0'
expect_line out '2 tests: 0 passed, 2 broken, 0 erratic, 0 spoiled'

sed -i 's/^3$/2/' lib.py
sed -i 's/(2, 3, 4)/(2, 4)/' test_b.py
run_suite 0
expect_line out '2 tests: 2 passed, 0 broken, 0 erratic, 0 spoiled'
