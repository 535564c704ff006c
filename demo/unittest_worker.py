"""A worker for Python's unittest. With --list, it prints the tests in the current folder instead."""
import contextlib
import os
import sys
import unittest


def names_in(suite):
    for test in suite:
        if isinstance(test, unittest.TestSuite):
            yield from names_in(test)
        else:
            yield test.id()


def own_copy(descriptor):
    """Returns a stream that still works whatever tests do to theirs."""
    return open(os.dup(descriptor), "w", encoding="utf-8", errors="backslashreplace")


def list_tests():
    listing = own_copy(1)
    os.dup2(2, 1)  # What modules print as they're imported isn't part of the list.
    loader = unittest.TestLoader()
    suite = loader.discover(".")
    if loader.errors:
        sys.exit("\n".join(loader.errors))
    print("\n".join(names_in(suite)), file=listing, flush=True)


def passes(name, log):
    result = unittest.TestResult()
    unittest.TestLoader().loadTestsFromName(name).run(result)
    for stream in sys.stdout, sys.stderr, sys.__stdout__, sys.__stderr__:
        with contextlib.suppress(Exception):  # A test may have closed or replaced it.
            stream.flush()
    for _, traceback in result.errors + result.failures:
        print(traceback, end="", file=log, flush=True)
    return result.wasSuccessful()


def work():
    sys.path.insert(0, os.getcwd())
    sys.stdout.reconfigure(line_buffering=True)  # Or a crash would lose what the test printed.
    log = own_copy(2)
    with open(3, encoding="utf-8") as requests, open(4, "w") as replies:
        print("ready", file=replies, flush=True)
        for request in requests:
            token, name = request.rstrip("\n").split(" ", 1)
            print("pass" if passes(name, log) else "fail", token, file=replies, flush=True)


if sys.argv[1:] == ["--list"]:
    list_tests()
else:
    work()
