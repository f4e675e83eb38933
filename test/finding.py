#!/usr/bin/env python3
"""Every test is either run or mentioned, and none counts as reliable unless its body runs."""
import sys
import unittest

sys.dont_write_bytecode = True
from harness import Case

ANSWER = "def answer():\n    return 42\n"


class Finding(Case):
    def assert_one_test_catches_it(self):
        self.write("app.py", ANSWER)
        self.assertEqual(
            self.report(exit_code=0), "1 test: 1 reliable.\n1 change: 1 caught, 0 unnoticed.\n"
        )

    def test_an_imported_function(self):
        self.write("tests/base.py", "import app\ndef test_shared(): assert app.answer() == 42")
        self.write("tests/test_app.py", "from base import test_shared")
        self.assert_one_test_catches_it()

    def test_an_imported_class(self):
        self.write("tests/base.py", """
            import app
            class TestShared:
                test_data = 42
                def test_value(self): assert app.answer() == self.test_data
            """)
        self.write("tests/test_app.py", "from base import TestShared\nfrom unittest import *")
        self.assert_one_test_catches_it()

    def test_a_function_behind_an_imported_decorator(self):
        self.write("tests/tools.py", "def logged(test): return lambda: test()")
        self.write("tests/test_app.py", """
            import app, tools
            @tools.logged
            def test_value(): assert app.answer() == 42
            """)
        self.assert_one_test_catches_it()

    def test_a_partial_function(self):
        self.write("test_app.py", """
            import app, functools, unittest.mock
            def check(expected): assert app.answer() == expected
            test_value = functools.partial(check, 42)
            test_client = unittest.mock.Mock()
            """)
        self.assert_one_test_catches_it()

    def test_what_says_that_it_is_no_test_is_left_out(self):
        self.write("test_app.py", """
            import app
            def test_value(): assert app.answer() == 42
            def test_helper(): pass
            test_helper.__test__ = False
            class TestServer:
                __test__ = False
                def test_connection(self): pass
            """)
        self.assert_one_test_catches_it()


unittest.main()
