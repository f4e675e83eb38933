#!/usr/bin/env python3
"""A test's mocks don't blind or upset the code that watches it, and never see its calls."""
import sys
import unittest

sys.dont_write_bytecode = True
from harness import Case


class Mocking(Case):
    def setUp(self):
        super().setUp()
        self.write("app.py", "def answer():\n    return 42\n")
        self.write("data", "precious")

    def test_the_original_is_guarded_while_a_path_function_is_mocked(self):
        self.write("test_app.py", f"""
            from unittest import mock
            @mock.patch("os.path.abspath", return_value="/fake")
            def test_writes(_): open("{self.project}/data", "w").close()
            """)
        self.assertIn("it would change the original", self.report(exit_code=2))

    def test_a_test_that_mocks_a_path_function_is_reliable(self):
        self.write("test_app.py", """
            import app
            from unittest import mock
            @mock.patch("os.path.abspath")
            def test_value(_): assert app.answer() == 42
            """)
        self.assertIn("1 change: 1 caught", self.report(exit_code=0))


unittest.main()
