#!/bin/sh
# Tries the demo's worker on suites that use more of Python than the demo does.
set -e
. "$(dirname "$0")/helpers.sh"

needs python3
cp "$(dirname "$0")/../demo/unittest_worker.py" .
unset PYTHONWARNINGS PYTHONUNBUFFERED
export PYTHONDONTWRITEBYTECODE=1
top=$PWD
worker='python3 ../unittest_worker.py'

new_suite() { mkdir "$top/$1"; cd "$top/$1"; }

# Runs all the tests that the worker lists, and checks the exit code.
run_suite() {
  $worker --list > list
  run_list "$1" -j 1 --timeout 10s $worker
}

# An example in the documentation, and a test that's added for each of three values.
new_suite added
cat > lib.py <<'END'
"""
>>> 1 + 1
3
"""
END
cat > test_a.py <<'END'
import doctest, lib
def load_tests(loader, tests, ignore):
    tests.addTests(doctest.DocTestSuite(lib))
    return tests
END
cat > test_b.py <<'END'
import unittest
class Even(unittest.TestCase):
    def __init__(self, method="test_even", n=0):
        super().__init__(method)
        self.n = n
    def test_even(self): self.assertEqual(self.n % 2, 0)
def load_tests(loader, tests, ignore):
    return unittest.TestSuite(Even(n=n) for n in (2, 3, 4))
END
run_suite 1
printf '%s\n' lib test_b.Even.test_even test_b.Even.test_even test_b.Even.test_even | diff - list
expect_line out 'broken lib'
expect_line out '    |     1 + 1'
expect_line out 'broken test_b.Even.test_even'
expect_line out '    | AssertionError: 1 != 0'
expect_line out '2 tests: 0 passed, 2 broken, 0 erratic, 0 spoiled'

sed -i 's/^3$/2/' lib.py
sed -i 's/(2, 3, 4)/(2, 4)/' test_b.py
run_suite 0
expect_line out '2 tests: 2 passed, 0 broken, 0 erratic, 0 spoiled'

# A worker can be asked for the same test twice.
printf '%s\n' 'one test_b.Even.test_even' 'two test_b.Even.test_even' > requests
sed -i 's/(2, 4)/(2, 3)/' test_b.py
$worker 3< requests 4> replies 2> /dev/null
printf '%s\n' ready 'fail one' 'fail two' | diff - replies

# A listed test whose module won't load on the worker isn't passed for having nothing to run.
echo 'raise OSError("the port is taken")' >> test_a.py
write_list lib
run_list 1 -j 1 --timeout 10s $worker
expect_line out '    | OSError: the port is taken'

# What a module does as it's imported is no test's doing.
new_suite imported
cat > test_a.py <<'END'
import os, unittest
class A(unittest.TestCase):
    def test_quiet(self): self.assertIsNone(os.getenv("NOISY"))
END
cat > test_b.py <<'END'
import os
os.environ["NOISY"] = "yes"
print("loading", end="")
END
run_suite 1 2> /dev/null
expect_line out 'broken test_a.A.test_quiet'
expect_line out '    | Traceback (most recent call last):'

# A name with a line break takes two lines of the list, and either runs the test.
new_suite two_lines
cat > test_a.py <<'END'
import unittest
class A(unittest.TestCase): pass
setattr(A, "test_sound\nname", lambda self: None)
setattr(A, "test_wrong\nos", lambda self: self.fail())
END
run_suite 1
expect_line out 'passed name'
expect_line out 'broken os'
expect_line out '4 tests: 2 passed, 2 broken, 0 erratic, 0 spoiled'

# Deprecation warnings are seen, and a test that leaves them as errors is a culprit.
new_suite warned
cat > test_a.py <<'END'
import unittest, warnings
def old(): warnings.warn("use new", DeprecationWarning)
class A(unittest.TestCase):
    def test_1_quiet(self):
        with warnings.catch_warnings(record=True) as seen: old()
        self.assertEqual(seen, [])
    def test_2_warns(self):
        with warnings.catch_warnings(record=True) as seen: old()
        self.assertEqual(len(seen), 1)
    def test_3_strict(self): warnings.simplefilter("error")
    def test_4_old(self): old()
END
run_suite 1
grep -E '^([a-z]|    by )' out > verdicts
diff - verdicts <<'END'
passed test_a.A.test_2_warns
passed test_a.A.test_3_strict
broken test_a.A.test_1_quiet
spoiled test_a.A.test_4_old
    by test_a.A.test_3_strict
END

# A test that leaves printing mocked doesn't silence the worker.
new_suite mocked
cat > test_a.py <<'END'
import unittest
from unittest import mock
class A(unittest.TestCase):
    def test_a(self): mock.patch("builtins.print").start()
    def test_b(self): pass
    def test_c(self): self.fail("the reason")
END
run_suite 1
expect_line out 'passed test_a.A.test_a'
expect_line out 'passed test_a.A.test_b'
expect_line out 'broken test_a.A.test_c'
expect_line out '    The worker reported a failure.'
expect_line out '    | AssertionError: the reason'

# A test can start new Pythons, which import the worker again.
new_suite spawned
cat > test_a.py <<'END'
import multiprocessing, unittest
def double(n): return 2 * n
class A(unittest.TestCase):
    def check(self, way):
        with multiprocessing.get_context(way).Pool(1) as pool:
            self.assertEqual(pool.map(double, [4]), [8])
    def test_spawn(self): self.check("spawn")
    def test_forkserver(self): self.check("forkserver")
END
run_suite 0
expect_line out '2 tests: 2 passed, 0 broken, 0 erratic, 0 spoiled'
