# Reviews

## 2027-01-07, of 1f510fe
Found four bugs: three in the Python worker, and a small one in the runner. Below, a list's tests are separated by commas, and run on the README's shell worker with `-j 1` unless it says otherwise. A Python suite is run as in the README's demo.

### What was tried
- 1,500 random suites on real workers, with and without `--hunt` and a `--judge-time` that isn't reached, against a separate model. Every verdict agreed, and every list of culprits or helpers was minimal and in order.
- Tests that crash, hang, stop themselves, signal their group, close descriptors 3 or 4, or leave a daemon that holds a lock. SIGINT, SIGTERM, SIGHUP and SIGKILL to the runner left no process behind.
- `--judge-time` with 4,000 processes that ignore SIGTERM, a chain of 500, and a paused parent. The report came 2 to 4 seconds after the time.
- Times files that are empty, linked, the list itself, in a missing folder, or shared by six runs at once. Lists from a pipe, with a byte-order mark, with a 300 KB name, and of 500,000 tests. 1,000 jobs, extreme durations, and a worker's arguments that look like options or aren't UTF-8.

### Bugs, worst first
**1. With the Python worker, a failing suite can be reported as all passed, with exit code 0.** This lib.py has a doctest that fails:

    """
    >>> 1 + 1
    3
    """

test_a.py adds it in the way that Python's manual gives:

    import doctest, lib
    def load_tests(loader, tests, ignore):
        tests.addTests(doctest.DocTestSuite(lib))
        return tests

`python3 -m unittest` says `FAILED (failures=1)`, so the test should be broken, or the suite refused. The report is `passed lib` and `1 test: 1 passed`, with no warning.

The same happens to a test that's added once for each of several values. `python3 -m unittest` runs three tests here, and fails the one for 3. The report is `passed test_a.Even.test_even` and `1 test: 1 passed`.

    import unittest
    class Even(unittest.TestCase):
        def __init__(self, method="test_even", n=0):
            super().__init__(method)
            self.n = n
        def test_even(self): self.assertEqual(self.n % 2, 0)
    def load_tests(loader, tests, ignore):
        return unittest.TestSuite(Even(n=n) for n in (2, 3, 4))

**2. With the Python worker, sound tests that it has itself listed are called broken.**
- Begin test_a.py with `import unittest` and `raise unittest.SkipTest("needs numpy")`, and put a passing test in test_b.py. `python3 -m unittest` says `OK (skipped=1)`, and a skipped method is reported as passed, so this run should pass. The report has `broken unittest.loader.ModuleSkipped.test_a`, with an AttributeError.
- With the first test_a.py of bug 1, give lib.py a function `double(n)` whose doctest passes. It should be passed. The report has `broken lib.double` and `The worker exited with code 1.`, with `TypeError: double() missing 1 required positional argument`. A function that takes no arguments is really called, and is then broken too.

**3. With the Python worker, a leaked mock of `print` makes a sound test run out of time.**

    import unittest
    from unittest import mock
    class A(unittest.TestCase):
        def test_a(self): mock.patch("builtins.print").start()
        def test_b(self): pass

Both pass under `python3 -m unittest`, and test_b does nothing, so both should be passed. The report has `spoiled test_a.A.test_b`, `by test_a.A.test_a` and `The worker ran out of time.` It took 17 seconds with `--timeout 3s`, which is five whole timeouts, or five minutes at the default.

**4. A test that crashes while the runner is suspended is said to have run out of time, and loses its culprit.** Run `x=1`, `sleep 0.5; [ -z "$x" ] || exit 3` with `--timeout 2s`. Send the runner SIGTSTP, as Ctrl-Z does, after 0.2 seconds, and SIGCONT 3 seconds later. The second test prints nothing and exits half a second into its 2, so it should be spoiled by `x=1`, with `The worker exited with code 3.`, as it is with no pause. README.md only excuses a test that prints a lot, and a quiet one that passes during such a pause is passed. In three runs of three, the report was:

    erratic sleep 0.5; [ -z "$x" ] || exit 3
        It passes alone, and fails in another way in a replay of its worker's history.
        The worker ran out of time.

### For the owner to decide
Each of these was seen, and may be what you want. The first five aren't in README.md's limits.

1. **The Python worker hides a test that spoils its class's fixture.** `setUpClass` makes `cls.items = []`, test_a appends to it, and test_b expects it empty. `python3 -m unittest` fails, but each test here gets its own `setUpClass`, so even a hunt says `2 passed`.
2. **A leak that builds up is slow to judge, and its victims don't share the cost.** With 300 tests of `n=$((n+1)) # N` and then 10 of `[ ${n:-0} -lt 300 ] # N`, all 10 are rightly spoiled, after 2,002,110 runs of a test and 93 seconds. With 100 in place of 300, it's 203,250 runs. Leaked file descriptors have this shape, and at 10 ms a test the first would take over five hours.
3. **A broken test can be shown with a failure that it doesn't have alone.** In `x=1`, `[ -z "$x" ] || exit 9; echo real reason; false`, the second gets `It fails alone too.` and `The worker exited with code 9.` Alone it never exits, and `real reason` is shown nowhere.
4. **Workers don't get the variables whose names begin with `STET_`.** With `STET_X=1` exported, `[ -n "$STET_X" ]` is broken. That would matter to a suite that needs `STET_ROOT`.
5. **The README's shell worker shares its variables with its tests.** The test `token=abc` runs out of time, and is called broken.
6. **A known culprit can stand in for the real one.** In `a=1`, `[ -z "$a" ]`, `a=`, `b=1`, `[ -z "$b" ] || { echo b is set; false; } && [ -z "$a" ]`, the last failed because of `b=1`. It's blamed on `a=1`, which had been undone by then, and `b is set` is shown nowhere.
7. **A hunt can see a culprit at work and not name it.** With `--hunt -j 2`, run `mkdir lk && sleep 0.4 && rmdir lk`, `sleep 0.1; [ ! -d lk ] && [ -z "$x" ]`, `x=1`. The second first fails by colliding with the other worker, so it's erratic, though `x=1` spoils it in the reverse sweep, and would every time.
8. **A dependent test that crashes as it's dealt is called broken, even in a hunt.** That's so for `[ -n "$x" ] || exit 1`, `x=1`, though the reverse order passes.
9. **State that's left in a file makes a sound test broken.** That's so for the second of `touch f`, `[ ! -e f ]`, and nothing points to the first.
10. **Without a hunt, a broken test may have passed with nothing before it.** In `echo >> n; x=1; [ $(wc -l < n) -gt 4 ]`, `[ -z "$x" ]`, the first is broken, though it then passes as the first test of each of the second's replays. Should that count as passing alone under rule 4, as being first in a sweep does?

### What README.md calls proved
On a scratch copy, all 170 claims were still proved with these three slips at once: the names were read in reverse order, the judge ignored how a test had done alone in a sweep, and retries and replays got no deadline. The program has none of those faults, but README.md read as if each were ruled out by proof, so it's being changed to call them tested.

## 2027-01-07, of c22deea
Found five more bugs: two in running the runner from a terminal or a Makefile, and three in the Python worker. The code hasn't changed since the review above, so its four still stand. Tests are run as they were there, and worker.sh is the README's shell worker.

### What was tried
This review looked at what surrounds the runner, and at ordinary Python suites. These all held up:
- What a worker inherits: limits, signal masks, CPUs and odd variables. A runner that's started with SIGCHLD ignored, every signal blocked, a standard stream closed, or few descriptors to spare.
- Ctrl-C, Ctrl-\ and a hangup on a real terminal, and a list that's typed there. A report to a full disk, or to a slow pipe that doesn't block.
- The runner as one of its own tests, its program replaced or its folder removed during a run, and seven other signals than SIGKILL to a worker's parent.
- Endless output on descriptors 1 and 4. 4,000 tests on 12 workers, with answers in pieces among noise: each failure quoted exactly its own last 2,000 bytes.
- A times file that's cut short, replaced during the run, hard-linked, locked or too large to save, and one of 92 MB that's read back. 2,000 broken tests after 100,000 sound ones took 19 seconds.

### Bugs, worst first
**1. The Python worker hides deprecation warnings, so a failing test passes and a sound one is broken.** With this lib.py:

    import warnings
    def old(): warnings.warn("use new", DeprecationWarning)

and this test_a.py:

    import unittest, warnings, lib
    class A(unittest.TestCase):
        def test_quiet(self):
            with warnings.catch_warnings(record=True) as seen: lib.old()
            self.assertEqual(seen, [])

`python3 -m unittest` says `FAILED (failures=1)`, so the test should be broken. The report is `1 test: 1 passed`, with exit code 0. With `self.assertEqual(len(seen), 1)` as the last line, unittest says `OK`, and the report has `broken`, with `AssertionError: 0 != 1`.

**2. With the Python worker, a module's own teardown gets an innocent test blamed.**

    import sqlite3, unittest
    db = sqlite3.connect(":memory:")
    def tearDownModule(): db.close()
    class A(unittest.TestCase):
        def test_a(self): db.execute("select 1")
        def test_b(self): db.execute("select 2")

Neither test changes anything, and `python3 -m unittest` passes them in either order, so both should be passed. The report has `spoiled test_a.A.test_b`, `by test_a.A.test_a` and `Cannot operate on a closed database.` Point 1 of the review above has a real culprit hidden by a fixture. Here one is made up.

**3. Under `make -j`, a test that runs make is blamed for spoiling the next.** The list is `make build`, `true`, and this is the Makefile, for GNU Make 4.3:

    check:
    	spoiled -t list -j 1 sh worker.sh
    build: a b
    a b:
    	@sleep 0.1

Both should be passed, as they are with `make check`. The same commands also pass under `make -j2` without the runner. But ten runs in ten of `make -j2 check` failed, with:

    spoiled true
        by make build
        The worker exited with code 0.

The test sees `--jobserver-auth=3,4` in `MAKEFLAGS`, and the worker's descriptor 3 no longer blocks after it. It's the same with a `+` before the recipe, and with the Python worker and `os.system("make build")`.

**4. With the Python worker, a test that uses multiprocessing's `spawn` or `forkserver` hangs, and is called broken.**

    import multiprocessing, unittest
    class A(unittest.TestCase):
        def test_pool(self):
            with multiprocessing.get_context("spawn").Pool(1) as pool:
                self.assertEqual(pool.map(abs, [-1]), [1])

`python3 -m unittest` passes it in 0.06 seconds, so it should be passed. The report has `broken test_a.A.test_pool`, `The worker ran out of time.` and a quoted `ready`. That took 21 seconds with `--timeout 5s`, which is four timeouts, or four minutes for each such test at the default. A plain `Process` does the same. With `fork`, it passes.

**5. From a terminal, a test that starts an interactive shell or sets the terminal's modes is suspended, and called broken.** At a shell's prompt, run the list `bash -ic true`, `stty -F /dev/tty sane` with `--timeout 1s`. Both commands succeed at once from a script on that terminal, so both should be passed. Each gets `broken`, `It fails alone too.` and `The worker ran out of time.`, after four timeouts. Meanwhile `ps` shows the worker in state T, which nothing in the report hints at. The first is passed when the runner has no terminal, or with `setsid -w` before the runner or the worker, so a suite that's green in a build job is broken at a desk. The Python worker does the same with `subprocess.run(["bash", "-ic", "true"])`.

Bug 2 of the review above has another input: a generated method with a dot in its name, as from `setattr(A, "test_a.json", lambda self: None)`, is listed and then broken, with an AttributeError.

### For the owner to decide
Each of these was seen, and may be what you want.

1. **A worker that crashes after its last test goes unmentioned.** With `atexit.register(os.abort)` in a test, `python3 -m unittest` exits with 134, but even a hunt says `1 passed` and exits with 0. So does `trap "exit 23" EXIT`. A leak checker that fails a process as it exits would be lost in this way.
2. **The Python worker can pass a suite that's spoiled by an import.** test_b.py sets `conf.debug = True` at its top, and test_a.py expects it false. `python3 -m unittest` fails, but the report is `2 passed`. A hunt finds it, and blames a test of test_b.py that does nothing. An import is also counted in the time of its module's first test, which was saved as 1,002 ms for an empty test.
3. **A forked child can answer for the Python worker.** A test forks, its child returns, and the parent fails 0.3 seconds later. `python3 -m unittest` fails, but the report is `1 passed`.
4. **A test can be spoiled without having run.** If a worker exits each time it has answered `fail`, then in `false`, `true # 1`, the second is `spoiled` `by false`, with `The worker exited with code 0.` That worker breaks step 3 of the protocol, but the report blames a test.
5. **A worker's slow clean-up is cut off without a word.** One that takes a lock folder as it starts, and needs 3 seconds to exit and remove it, is stopped after NOTES.md's 2. Its failures are then unjudged, and the next run can't start. README.md doesn't mention the 2 seconds, and no option changes them.
6. **A test that fails half the time is often called broken.** Of 300 runs at the default `--repeats`, it failed in 142. It was erratic in 121 of those, broken in 20, and once spoiled by a test that does nothing. README.md warns of bad luck, but not that it's one failure in seven.
7. **Three more of README.md's limits are as it says.** A hunt passes all of `x=1`, `x=`, `[ -z "$x" ]`. It calls the second of `a=1`, `[ -n "$a" ] && [ -n "$b" ]`, `b=1` broken. And `setsid sleep 7 & kill -9 $PPID` is passed and leaves its process running, with no warning.
