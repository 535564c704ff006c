"""A worker for Python's unittest. With --list, it prints the tests in the current folder instead.

To write a worker of your own, read `serve`, which is the whole protocol. The rest of this file is
what it takes to find and run tests just as `python3 -m unittest` does.

A test may leave anything mocked, even print. So to run a listed test and answer, the worker keeps
to objects that it already holds, and to names that it has imported for itself.
"""
import fcntl
import io
import os
import sys
import warnings
from os import getpid
from unittest import BaseTestSuite, TestLoader, TestResult, TestSuite, TextTestRunner


def serve(catalog, requests, replies, log):
    """Reads `requests` from descriptor 3 until it ends, and writes `replies` to descriptor 4."""
    pid = getpid()
    flush_output()  # What modules print as they're imported isn't the first test's.
    send(replies, "ready\n")
    for request in requests:
        token, name = request.rstrip("\n").split(" ", 1)
        passed = passes(catalog.take(name), log)
        if getpid() != pid:
            raise SystemExit(0 if passed else 1)  # The test forked, and this is its child.
        send(replies, f"pass {token}\n" if passed else f"fail {token}\n")


def passes(suite, log):
    result = TestResult()
    suite.run(result)
    flush_output()
    for _, traceback in result.errors + result.failures:
        send(log, traceback)
    return result.wasSuccessful()


# Starting up


def main():
    # As with `python3 -m`, modules come from the current folder and not from this file's.
    if sys.path[0] == os.path.dirname(os.path.realpath(__file__)):
        sys.path[0] = os.getcwd()

    if sys.argv[1:] == ["--list"]:
        list_tests()
    else:
        work()


def work():
    sys.stdout.reconfigure(line_buffering=True)  # Or a crash would lose what the test printed.
    log, requests, replies = own_copy(2), own_copy(3, "r"), own_copy(4)
    os.close(3)
    os.close(4)

    # This sets the warning filters as `python3 -m unittest` does. All the tests are one run of it,
    # so a change that one of them makes is left for the next.
    runner = TextTestRunner(io.StringIO(), warnings=None if sys.warnoptions else "default")
    with requests, replies:
        catalog = Catalog()
        runner.run(lambda _: serve(catalog, requests, replies, log))


def list_tests():
    listing = own_copy(1)
    os.dup2(2, 1)  # What modules print as they're imported isn't part of the list.
    suite, errors = discover(os.getcwd())
    if errors:
        raise SystemExit(errors)
    send(listing, "\n".join(names_in(suite)) + "\n")


# Streams that tests can't spoil


def own_copy(descriptor, mode="w"):
    """Returns a stream that still works whatever tests do to theirs, or to low descriptors."""
    high = fcntl.fcntl(descriptor, fcntl.F_DUPFD_CLOEXEC, 100)
    return open(high, mode, encoding="utf-8", errors="backslashreplace")


def send(stream, text):
    stream.write(text)
    stream.flush()


def flush_output():
    for stream in sys.stdout, sys.stderr, sys.__stdout__, sys.__stderr__:
        try:
            stream.flush()
        except Exception:
            pass  # A test may have closed or replaced it.


# Finding the test that a name stands for


def discover(folder):
    """Returns the folder's suite, and what the loader says of any modules that won't load."""
    loader = TestLoader()
    suite = loader.discover(folder)
    return suite, "\n".join(loader.errors)


class Catalog:
    """The tests that --list finds. Importing a test's name may give another test, or none."""

    def __init__(self):
        self.folder = os.getcwd()
        self.first_filters = list(warnings.filters)
        self.load_listed()
        self.listed = set(self.waiting)

    def load_listed(self):
        suite, self.errors = discover(self.folder)
        self.waiting = {name: TestSuite(tests) for name, tests in by_name(suite).items()}

    def take(self, name):
        """Hands a test over for good, so that what it holds is let go once it has run."""
        if name not in self.listed:
            return self.load_by_hand(name)
        if name not in self.waiting:
            # It has already run, and a suite drops its tests as it runs them. The runner never
            # asks one worker for a name twice, so this only happens if something else drives it.
            self.load_listed()
        return self.waiting.pop(name)

    def load_by_hand(self, name):
        if sys.warnoptions:
            suite = TestLoader().loadTestsFromName(name)
        else:
            # The standard runner imports first, and then overrides any filters that were added.
            with warnings.catch_warnings():
                warnings.filters[:] = self.first_filters
                suite = TestLoader().loadTestsFromName(name)
        if self.errors and suite.countTestCases() == 0:
            # It may be a listed test that didn't load this time.
            raise SystemExit(self.errors)
        return suite


def names_in(suite):
    for test in suite:
        if isinstance(test, BaseTestSuite):
            yield from names_in(test)
        else:
            yield test.id()


def as_requested(name):
    """Returns what the runner makes of a listed name: it takes each line for one, and trims it."""
    lines = name.encode("utf-8", "backslashreplace").split(b"\n")
    return {line.strip().decode("utf-8") for line in lines}


def by_name(suite):
    """Returns what has to be run for each name in the suite, in order."""
    found = {}
    for test in suite:
        if isinstance(test, BaseTestSuite):
            for name, tests in by_name(test).items():
                found.setdefault(name, []).extend(tests)
        else:
            for name in as_requested(test.id()):
                found.setdefault(name, []).append(test)
    if type(suite) is TestSuite:
        return found

    # Any other kind of suite may do something around its tests, so they stay inside a part of it.
    part_class = class_for_parts(suite)
    return {name: [part_class(tests)] for name, tests in found.items()}


def class_for_parts(suite):
    """Returns a class of suites that act as `suite` does, but only have the tests they're given.

    A plain copy won't do. A suite may make its tests in its own `__iter__`, and then every copy
    would run them all. Nor can we call its constructor, whose arguments we don't know. The tests go
    in the private `_tests` because that's where unittest drops each one once it has run.
    """
    settings = {**vars(suite), "_tests": None}  # A part mustn't keep the other tests alive.

    class Part(type(suite)):
        def __init__(self, tests):
            vars(self).update(settings, _tests=tests)

        def __iter__(self):
            return iter(self._tests)

    return Part


# A process that a test starts with multiprocessing imports this file too.
if __name__ == "__main__":
    main()
