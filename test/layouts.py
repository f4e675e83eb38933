#!/usr/bin/env python3
"""Wherever `python -m unittest` finds a test, the command finds it too, and doesn't change it."""
import itertools
import shutil
import subprocess
import sys
import unittest

sys.dont_write_bytecode = True
from harness import Case

PATHS = [
    "test_app.py", "testapp.py", "tests.py", "tests/testapp.py", "tests/__init__.py",
    "test/unit/__init__.py", "package/testapp.py", "package/tests/test.py",
]

METHOD = "\n    def test_value(self): self.assertEqual(app.answer(), 42)\n"
STYLES = [
    "import app, unittest\nclass App(unittest.TestCase):" + METHOD,
    "import app, base\nclass App(base.Base):" + METHOD,
    "import app, doctest\ndef load_tests(*_): return doctest.DocTestSuite(app)\n",
]


class Layouts(Case):
    def lay_out(self, path, style, is_link):
        shutil.rmtree(self.project)
        self.write("app.py", 'def answer():\n    """>>> answer()\n42"""\n    return 42\n')
        self.write("base.py", "from unittest import TestCase as Base")
        file = self.project / path
        file.parent.mkdir(parents=True, exist_ok=True)
        if is_link:
            self.write("shared/checks.py", style)
            file.symlink_to(self.project / "shared/checks.py")
        else:
            self.write(path, style)
        for folder in file.relative_to(self.project).parents:
            if folder.name:
                (self.project / folder / "__init__.py").touch()

    def test_each_layout(self):
        for path, style, is_link in itertools.product(PATHS, STYLES, [False, True]):
            with self.subTest(path=path, style=style, is_link=is_link):
                self.lay_out(path, style, is_link)
                command = [sys.executable, "-B", "-m", "unittest"]
                own = subprocess.run(command, cwd=self.project, capture_output=True, text=True)
                self.assertRegex(own.stderr, r"Ran 1 test .*\s+OK")
                self.assertEqual(
                    self.report(exit_code=0),
                    "1 test: 1 reliable.\n1 change: 1 caught, 0 unnoticed.\n",
                )

    def test_a_package_that_searches_its_own_folder_adds_no_tests(self):
        self.lay_out("tests/test_app.py", STYLES[0], is_link=False)
        self.write("tests/__init__.py", """
            import os
            def load_tests(loader, _, pattern):
                return loader.discover(os.path.dirname(__file__), pattern)
            """)
        self.assertIn("1 test: 1 reliable.", self.report(exit_code=0))


unittest.main()
