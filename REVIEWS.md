# Reviews

## 2027-01-07, of 1f510fe
Found four bugs: three in the Python worker, and a small one in the runner. Below, a list's tests are separated by commas, and run on the README's shell worker with `-j 1` unless it says otherwise. A Python suite is run as in the README's demo.

### What was tried
- 1,500 random suites on real workers, with and without `--hunt` and a `--judge-time` that isn't reached, against a separate model. Every verdict agreed, and every list of culprits or helpers was minimal and in order.
- Tests that crash, hang, stop themselves, signal their group, close descriptors 3 or 4, or leave a daemon that holds a lock. SIGINT, SIGTERM, SIGHUP and SIGKILL to the runner left no process behind.
- `--judge-time` with 4,000 processes that ignore SIGTERM, a chain of 500, and a paused parent. The report came 2 to 4 seconds after the time.
- Times files that are empty, linked, the list itself, in a missing folder, or shared by six runs at once. Lists from a pipe, with a byte-order mark, with a 300 KB name, and of 500,000 tests. 1,000 jobs, extreme durations, and a worker's arguments that look like options or aren't UTF-8.

### Bugs, worst first
**1. With the Python worker, a failing suite can be reported as all passed, with exit code 0.** This lib.py has a doctest that fails:

    """
    >>> 1 + 1
    3
    """

test_a.py adds it in the way that Python's manual gives:

    import doctest, lib
    def load_tests(loader, tests, ignore):
        tests.addTests(doctest.DocTestSuite(lib))
        return tests

`python3 -m unittest` says `FAILED (failures=1)`, so the test should be broken, or the suite refused. The report is `passed lib` and `1 test: 1 passed`, with no warning.

The same happens to a test that's added once for each of several values. `python3 -m unittest` runs three tests here, and fails the one for 3. The report is `passed test_a.Even.test_even` and `1 test: 1 passed`.

    import unittest
    class Even(unittest.TestCase):
        def __init__(self, method="test_even", n=0):
            super().__init__(method)
            self.n = n
        def test_even(self): self.assertEqual(self.n % 2, 0)
    def load_tests(loader, tests, ignore):
        return unittest.TestSuite(Even(n=n) for n in (2, 3, 4))

**2. With the Python worker, sound tests that it has itself listed are called broken.**
- Begin test_a.py with `import unittest` and `raise unittest.SkipTest("needs numpy")`, and put a passing test in test_b.py. `python3 -m unittest` says `OK (skipped=1)`, and a skipped method is reported as passed, so this run should pass. The report has `broken unittest.loader.ModuleSkipped.test_a`, with an AttributeError.
- With the first test_a.py of bug 1, give lib.py a function `double(n)` whose doctest passes. It should be passed. The report has `broken lib.double` and `The worker exited with code 1.`, with `TypeError: double() missing 1 required positional argument`. A function that takes no arguments is really called, and is then broken too.

**3. With the Python worker, a leaked mock of `print` makes a sound test run out of time.**

    import unittest
    from unittest import mock
    class A(unittest.TestCase):
        def test_a(self): mock.patch("builtins.print").start()
        def test_b(self): pass

Both pass under `python3 -m unittest`, and test_b does nothing, so both should be passed. The report has `spoiled test_a.A.test_b`, `by test_a.A.test_a` and `The worker ran out of time.` It took 17 seconds with `--timeout 3s`, which is five whole timeouts, or five minutes at the default.

**4. A test that crashes while the runner is suspended is said to have run out of time, and loses its culprit.** Run `x=1`, `sleep 0.5; [ -z "$x" ] || exit 3` with `--timeout 2s`. Send the runner SIGTSTP, as Ctrl-Z does, after 0.2 seconds, and SIGCONT 3 seconds later. The second test prints nothing and exits half a second into its 2, so it should be spoiled by `x=1`, with `The worker exited with code 3.`, as it is with no pause. README.md only excuses a test that prints a lot, and a quiet one that passes during such a pause is passed. In three runs of three, the report was:

    erratic sleep 0.5; [ -z "$x" ] || exit 3
        It passes alone, and fails in another way in a replay of its worker's history.
        The worker ran out of time.

### For the owner to decide
Each of these was seen, and may be what you want. The first five aren't in README.md's limits.

1. **The Python worker hides a test that spoils its class's fixture.** `setUpClass` makes `cls.items = []`, test_a appends to it, and test_b expects it empty. `python3 -m unittest` fails, but each test here gets its own `setUpClass`, so even a hunt says `2 passed`.
2. **A leak that builds up is slow to judge, and its victims don't share the cost.** With 300 tests of `n=$((n+1)) # N` and then 10 of `[ ${n:-0} -lt 300 ] # N`, all 10 are rightly spoiled, after 2,002,110 runs of a test and 93 seconds. With 100 in place of 300, it's 203,250 runs. Leaked file descriptors have this shape, and at 10 ms a test the first would take over five hours.
3. **A broken test can be shown with a failure that it doesn't have alone.** In `x=1`, `[ -z "$x" ] || exit 9; echo real reason; false`, the second gets `It fails alone too.` and `The worker exited with code 9.` Alone it never exits, and `real reason` is shown nowhere.
4. **Workers don't get the variables whose names begin with `STET_`.** With `STET_X=1` exported, `[ -n "$STET_X" ]` is broken. That would matter to a suite that needs `STET_ROOT`.
5. **The README's shell worker shares its variables with its tests.** The test `token=abc` runs out of time, and is called broken.
6. **A known culprit can stand in for the real one.** In `a=1`, `[ -z "$a" ]`, `a=`, `b=1`, `[ -z "$b" ] || { echo b is set; false; } && [ -z "$a" ]`, the last failed because of `b=1`. It's blamed on `a=1`, which had been undone by then, and `b is set` is shown nowhere.
7. **A hunt can see a culprit at work and not name it.** With `--hunt -j 2`, run `mkdir lk && sleep 0.4 && rmdir lk`, `sleep 0.1; [ ! -d lk ] && [ -z "$x" ]`, `x=1`. The second first fails by colliding with the other worker, so it's erratic, though `x=1` spoils it in the reverse sweep, and would every time.
8. **A dependent test that crashes as it's dealt is called broken, even in a hunt.** That's so for `[ -n "$x" ] || exit 1`, `x=1`, though the reverse order passes.
9. **State that's left in a file makes a sound test broken.** That's so for the second of `touch f`, `[ ! -e f ]`, and nothing points to the first.
10. **Without a hunt, a broken test may have passed with nothing before it.** In `echo >> n; x=1; [ $(wc -l < n) -gt 4 ]`, `[ -z "$x" ]`, the first is broken, though it then passes as the first test of each of the second's replays. Should that count as passing alone under rule 4, as being first in a sweep does?

### What README.md calls proved
On a scratch copy, all 170 claims were still proved with these three slips at once: the names were read in reverse order, the judge ignored how a test had done alone in a sweep, and retries and replays got no deadline. The program has none of those faults, but README.md read as if each were ruled out by proof, so it's being changed to call them tested.
