#!/usr/bin/env python3
"""Tries --pytest. If pytest isn't installed, a stand-in makes the calls that its hooks would get."""
import importlib.util
import sys
import unittest

sys.dont_write_bytecode = True
from harness import Case

STAND_IN = """
import runpy
from types import SimpleNamespace as Record

def main(arguments, plugins):
    [plugin] = plugins
    items = [
        Record(nodeid=f"test_app.py::{name}", function=function)
        for name, function in runpy.run_path(arguments[0]).items()
        if name.startswith("test")
    ]
    plugin.pytest_collection_modifyitems(items=items)
    plugin.pytest_collection_finish(session=Record(items=items))
    code = 0
    for item in [] if "--collect-only" in arguments else items:
        try:
            item.function()
        except AssertionError:
            code = 1
        for when, failed in ("setup", False), ("call", bool(code)), ("teardown", False):
            report = Record(when=when, passed=not failed, failed=failed, longreprtext="E   wrong")
            plugin.pytest_runtest_logreport(report=report)
    return code
"""


class WithPytest(Case):
    def setUp(self):
        super().setUp()
        if not importlib.util.find_spec("pytest"):
            (self.outside / "pytest.py").write_text(STAND_IN)

    def test_verdicts(self):
        self.write("app.py", "x = 1\ny = 2\n")
        self.write("test_app.py", """
            import app
            def test_x(): assert app.x == 1
            def test_broken(): assert app.y == 0
            """)
        report = self.report("--pytest", exit_code=1, PYTHONPATH=str(self.outside))
        self.assertIn("test_app.py: test_broken: E ", report)
        self.assertIn("2 tests: 1 reliable.\n2 changes: 1 caught, 1 unnoticed.", report)

    def test_a_name_that_has_the_path_of_the_copy(self):
        self.write("app.py", "x = 1")
        self.write("test_app.py", """
            import app
            def check(): assert app.x == 1
            globals()[f"test_x[{__file__}]"] = check
            """)
        report = self.report("--pytest", exit_code=0, PYTHONPATH=str(self.outside))
        self.assertIn("1 change: 1 caught", report)

    def test_a_new_conftest_forgets_the_kept_tests_in_its_folder(self):
        self.write("app.py", "x = 1")
        for folder in "ab":
            self.write(f"{folder}/test_app.py", "import app\ndef test_x(): assert app.x == 1")
        options = ["--pytest", "--tests=a", "--tests=b", "--keep", str(self.outside / "kept")]
        self.report(*options, exit_code=0, PYTHONPATH=str(self.outside))
        self.write("a/conftest.py", "")
        report = self.report(*options, exit_code=0, PYTHONPATH=str(self.outside))
        self.assertIn("Kept from earlier: 1 test.\n2 tests: 2 reliable.", report)


unittest.main()
