"""Runs suites both with `python3 -m unittest` and on the demo's worker, and compares the two.

The standard runner says what's right. A suite calls `note(label)` to record what it ran or saw, and
the call fails if the variable FAIL holds that label.
"""
import builtins
import collections
import itertools
import os
import pathlib
import subprocess
import sys
import tempfile
import textwrap
import unittest

WORKER = str(pathlib.Path(__file__).resolve().parent.parent / "demo" / "unittest_worker.py")

PROBE = """
    from os import environ, open, write, close, O_APPEND, O_CREAT, O_WRONLY
    def note(label):
        notes = open("notes", O_APPEND | O_CREAT | O_WRONLY, 0o600)
        write(notes, f"{label}\\n".encode())
        close(notes)
        assert environ.get("FAIL") != label, f"<{label}> failed"
"""

Run = collections.namedtuple("Run", "code output errors notes")


class Suite:
    """A new folder with the given files, in which Python is run with the given options."""

    def __init__(self, files, options=(), **variables):
        self.folder = pathlib.Path(tempfile.mkdtemp(dir="."))
        self.python = [sys.executable, "-B", "-S", *options]  # It starts sooner without site.
        inherited = {k: v for k, v in os.environ.items() if not k.startswith("PYTHON")}
        self.variables = {**inherited, **variables}
        for name, text in {"probe.py": PROBE, **files}.items():
            (self.folder / name).parent.mkdir(exist_ok=True)
            (self.folder / name).write_text(textwrap.dedent(text), encoding="utf-8")

    def run(self, command, input=""):
        notes = self.folder / "notes"
        notes.write_text("")
        done = subprocess.run(
            command, cwd=self.folder, env=self.variables, input=input, encoding="utf-8",
            capture_output=True, timeout=120)
        return Run(done.returncode, done.stdout, done.stderr, notes.read_text().splitlines())

    def standard(self, *names):
        return self.run([*self.python, "-m", "unittest", *names])

    def listing(self):
        return self.run([*self.python, WORKER, "--list"]).output

    def spoiled(self, *names):
        """Deals those tests, or else all that the worker lists, in order and to one worker."""
        (self.folder / ".spoiled-times.json").unlink(missing_ok=True)
        runner = [os.environ["PROGRAM"], "-j", "1", "--repeats", "1", "--timeout", "10s"]
        return self.run([*runner, *self.python, WORKER], "\n".join(names) or self.listing())


# Each way that a test can get into a suite, or be kept out of it.
SHAPES = {
    "test_plain.py": """
        import unittest
        from probe import note
        def setUpModule(): note("module fixture")
        class Plain(unittest.TestCase):
            @classmethod
            def setUpClass(cls): note("class fixture")
            def test(self): note("method")
    """,
    "test_odd.py": r"""
        import unittest
        from probe import note
        class Odd(unittest.TestCase):
            @unittest.skip("not today")
            def test_skipped(self): note("skipped method")
            @unittest.expectedFailure
            def test_expected(self): self.fail()
            def test_parts(self):
                with self.subTest(): note("subtest")
        for name in "a.json", "b c", "d ", "\xe9", "\udc80":
            setattr(Odd, f"test_{name}", lambda self, name=name: note(f"named {ascii(name)}"))
        def make():
            class Local(unittest.TestCase):
                def runTest(self): note("local class")
            return Local
        Made = make()
    """,
    "test_skipped.py": """
        import unittest
        raise unittest.SkipTest("needs numpy")
    """,
    "lib.py": '''
        """>>> note("module's example")"""
        from probe import note
        def double(n): """>>> note("function's example")"""
        def launch():
            """>>> note("example of a function with no arguments")"""
            note("called for real")
    ''',
    "guide.txt": """>>> import probe; probe.note("file's example")""",
    "test_added.py": """
        import doctest, lib, unittest
        from probe import note
        class Valued(unittest.TestCase):
            def __init__(self, method="test", value="default"):
                super().__init__(method)
                self.value = value
            def test(self): note(f"value {self.value}")
        class Renamed(unittest.TestCase):
            def id(self): return "a name of its own"
            def runTest(self): note("renamed")
        def function(): note("function")
        def load_tests(loader, tests, pattern):
            return unittest.TestSuite([
                Valued(value=1), Valued(value=2), Renamed(), unittest.FunctionTestCase(function),
                doctest.DocTestSuite(lib), doctest.DocFileSuite("guide.txt"), Valued(value=3)])
    """,
    "test_wrapped.py": """
        import unittest
        from probe import note
        served = []
        class Served(unittest.TestCase):
            def test_a(self): note(f"a with {served}")
            def test_b(self): note(f"b with {served}")
        class Serving(unittest.TestSuite):
            def run(self, result):
                served.append("server")
                super().run(result)
                served.pop()
        class Lazy(unittest.TestSuite):
            _cleanup = False
            def __iter__(self): return map(Served, ["test_a", "test_b"])
        def load_tests(loader, tests, pattern): return Serving([Lazy()])
    """,
    "test_released.py": """
        import unittest, weakref
        from probe import note
        held = weakref.WeakSet()
        class Released(unittest.TestCase):
            def test_a(self): held.add(self)
            def test_b(self): note(f"{len(held)} finished tests are held")
        class Custom(unittest.TestSuite): pass
        def load_tests(loader, tests, pattern): return Custom(tests)
    """,
    "package/__init__.py": "",
    "package/test_inner.py": """
        import unittest
        from probe import note
        class Inner(unittest.TestCase):
            def test(self): note("in a package")
    """,
    "checks.py": """
        import unittest
        from probe import note
        class Hidden(unittest.TestCase):
            def test(self): note("not discovered")
    """,
}


class WhatRuns(unittest.TestCase):
    def test_the_listed_tests_run_just_what_the_standard_runner_does(self):
        suite = Suite(SHAPES)
        expected, got = suite.standard(), suite.spoiled()
        self.assertCountEqual(got.notes, expected.notes)
        self.assertEqual((got.code, expected.code), (0, 0), got.output)

        # Tests that share a name keep their order.
        values = [note for note in got.notes if note.startswith("value")]
        self.assertEqual(values, ["value 1", "value 2", "value 3"])

    def test_any_one_failure_breaks_just_one_test_and_is_quoted(self):
        for label in Suite(SHAPES).standard().notes:
            with self.subTest(label):
                suite = Suite(SHAPES, FAIL=label)
                got = suite.spoiled()
                self.assertEqual((got.code, suite.standard().code), (1, 1))
                self.assertIn(" passed, 1 broken, 0 erratic, 0 spoiled\n", got.output)
                self.assertIn(f"AssertionError: <{label}> failed", got.output)

    def test_a_name_that_is_given_by_hand_means_what_it_does_to_the_standard_runner(self):
        names = ["test_plain", "test_plain.Plain", "test_added", "package.test_inner.Inner",
                 "checks", "checks.Hidden.test", "test_plain.Plain.missing", "missing"]
        for others in {}, {"test_unloadable.py": "import missing"}:
            suite = Suite({**SHAPES, **others})
            for name in names:
                with self.subTest(name, others=others):
                    expected, got = suite.standard(name), suite.spoiled(name)
                    self.assertEqual((got.code, got.notes), (expected.code, expected.notes))

    def test_a_test_can_import_just_what_it_can_under_the_standard_runner(self):
        files = {"test_a.py": """
            import sys, unittest
            from probe import note
            class A(unittest.TestCase):
                def test(self): note(sys.path)
        """}
        for options, variables in ([], {}), (["-I"], {}), ([], {"PYTHONPATH": "lib:."}):
            with self.subTest(options=options, variables=variables):
                suite = Suite(files, options, **variables)
                self.assertEqual(suite.spoiled().notes, suite.standard().notes)


# Notes what becomes of each kind of warning, as the module is imported and in its test.
WARNED = """
    import unittest, warnings
    from probe import note
    def look(when):
        for kind in [DeprecationWarning, PendingDeprecationWarning, ImportWarning, ResourceWarning,
                     BytesWarning, FutureWarning, UserWarning]:
            with warnings.catch_warnings(record=True) as seen:
                try:
                    for _ in range(2):
                        warnings.warn("Please use assertEqual instead.", kind)
                        warnings.warn("Please use assertEqual instead.", kind)
                        warnings.warn("use new", kind)
                except kind:
                    seen = "raised"
            note((when, kind, seen if seen == "raised" else len(seen)))
    look("at import")
    {deed}
    class A(unittest.TestCase):
        def test(self): look("in the test")
"""


class Warnings(unittest.TestCase):
    def test_a_test_sees_the_warnings_that_it_does_under_the_standard_runner(self):
        flags = "", "-Wignore", "-Werror", "-Walways", "-Wd", "-Wignore::UserWarning", "-Xdev", "-b"
        settings = [(flag.split(), {}) for flag in flags] + [([], {"PYTHONWARNINGS": "error"})]
        deeds = "", "warnings.simplefilter('error')"
        modules = ("test_a.py", []), ("checks.py", ["checks"])  # The second isn't discovered.
        cases = itertools.product(settings, deeds, modules)
        for (options, variables), deed, (file, names) in cases:
            with self.subTest(options=options, variables=variables, deed=deed, file=file):
                suite = Suite({file: WARNED.format(deed=deed)}, options, **variables)
                expected, got = suite.standard(*names), suite.spoiled(*names)
                self.assertEqual((got.code, got.notes), (0, expected.notes))


# It replaces a name, or each function of a module, and never puts it back.
MOCKED = """
    import importlib, types, unittest
    def leak():
        module, name = importlib.import_module({module!r}), {name!r}
        kinds = types.FunctionType, types.BuiltinFunctionType
        names = [name] if name else [n for n, f in vars(module).items() if isinstance(f, kinds)]
        vars(module).update(dict.fromkeys(names, lambda *args, **kwargs: 0))
    class A(unittest.TestCase):
        def test(self): leak()
    class B(unittest.TestCase):
        def test(self): pass
    class C(unittest.TestCase):
        def test(self): self.fail("the reason")
"""


class Mocks(unittest.TestCase):
    def check(self, suite, *names):
        report = suite.spoiled(*names).output
        expected = ("passed test_a.A.test\npassed test_a.B.test\n\nbroken test_a.C.test\n"
                    "    It fails alone too.\n    The worker reported a failure.\n")
        is_right = report.startswith(expected) and "| AssertionError: the reason\n" in report

        # Some mocks, such as one of len, are too much for unittest itself.
        if not is_right:
            survived = "(?s)\nAssertionError: the reason\n.*\nFAILED [(]failures=1[)]\n"
            self.assertNotRegex(suite.standard().errors, survived, report)

    def test_a_mock_that_a_test_leaves_changes_no_verdict(self):
        targets = [("builtins", name) for name in dir(builtins) if "a" <= name[0] <= "z"]
        targets += [(module, "") for module in ("os", "sys", "io", "time", "warnings", "select")]
        targets += [("contextlib", "suppress"), ("sys", "stdout"), ("sys", "stderr")]
        targets += [("unittest", name) for name in ("TestResult", "TestSuite", "TestLoader")]
        for module, name in targets:
            with self.subTest(module=module, name=name):
                suite = Suite({"test_a.py": MOCKED.format(module=module, name=name)})
                self.check(suite, "test_a.A.test", "test_a.B.test", "test_a.C.test")

    def test_nor_does_one_that_an_import_leaves(self):
        for name in "print", "open", "input":
            with self.subTest(name):
                text = MOCKED.format(module="builtins", name=name) + "    leak()"
                self.check(Suite({"test_a.py": text}))


# Each way to start a process, as the body of a test.
STARTS = [
    *(f"""
        child = multiprocessing.get_context({way!r}).Process(target=note, args=["child"])
        child.start()
        child.join()
    """ for way in ("fork", "spawn", "forkserver")),
    """
        context = multiprocessing.get_context("spawn")
        with concurrent.futures.ProcessPoolExecutor(1, context) as pool:
            pool.submit(note, "child").result()
    """,
    """
        subprocess.run([sys.executable, "-c", "import probe; probe.note('child')"], check=True)
    """,
    *(f"""
        if (pid := os.fork()) == 0: {ending}
        note(f"the child ended with {{os.waitpid(pid, 0)[1]}}")
    """ for ending in ("os._exit(0)", "return", "sys.exit()", "self.fail()")),
]

STARTER = """
import concurrent.futures, multiprocessing, os, subprocess, sys, unittest
from probe import note
class A(unittest.TestCase):
    def test(self):{start}    note("parent")
"""


class Processes(unittest.TestCase):
    def test_a_test_that_starts_a_process_gets_the_standard_runners_verdict(self):
        for start, failing in itertools.product(STARTS, ["", "parent"]):
            with self.subTest(start, failing=failing):
                suite = Suite({"test_a.py": STARTER.format(start=start)}, FAIL=failing)
                expected, got = suite.standard(), suite.spoiled("test_a.A.test")
                self.assertEqual(expected.notes[-1], "parent")
                runs = 2 if failing else 1  # A failure is retried.
                self.assertEqual((got.code, got.notes), (expected.code, expected.notes * runs))

    def test_a_test_and_its_children_have_the_low_descriptors_to_themselves(self):
        suite = Suite({"test_a.py": """
            import os, unittest
            from probe import note
            class A(unittest.TestCase):
                def test(self):
                    note(os.system("ls /proc/self/fd >> notes"))
                    for number in range(3, 10): os.dup2(0, number)
        """})
        expected, got = suite.standard(), suite.spoiled()
        self.assertEqual((got.code, got.notes), (0, expected.notes))


if __name__ == "__main__":
    unittest.main()
