"""A worker for Python's unittest. With --list, it prints the tests in the current folder instead."""
import os
import sys
import unittest


def names_in(suite):
    for test in suite:
        if isinstance(test, unittest.TestSuite):
            yield from names_in(test)
        else:
            yield test.id()


def list_tests():
    loader = unittest.TestLoader()
    suite = loader.discover(".")
    if loader.errors:
        sys.exit("\n".join(loader.errors))
    print("\n".join(names_in(suite)))


def passes(name):
    result = unittest.TestResult()
    unittest.TestLoader().loadTestsFromName(name).run(result)
    sys.__stdout__.flush()
    for _, traceback in result.errors + result.failures:
        print(traceback, end="", file=sys.__stderr__, flush=True)
    return result.wasSuccessful()


def work():
    sys.path.insert(0, os.getcwd())
    with open(3, encoding="utf-8") as requests, open(4, "w") as replies:
        print("ready", file=replies, flush=True)
        for request in requests:
            token, name = request.rstrip("\n").split(" ", 1)
            print("pass" if passes(name) else "fail", token, file=replies, flush=True)


if sys.argv[1:] == ["--list"]:
    list_tests()
else:
    work()
