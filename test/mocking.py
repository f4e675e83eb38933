#!/usr/bin/env python3
"""A test's mocks don't blind or upset the code that watches it, and never see its calls."""
import sys
import unittest

sys.dont_write_bytecode = True
from harness import Case


class Mocking(Case):
    def setUp(self):
        super().setUp()
        self.write("app.py", "def answer():\n    return 42\n")
        self.write("data", "precious")

    def test_the_original_is_guarded_while_a_path_function_is_mocked(self):
        self.write("test_app.py", f"""
            from unittest import mock
            @mock.patch("os.path.abspath", return_value="/fake")
            def test_writes(_): open("{self.project}/data", "w").close()
            """)
        self.assertIn("it would change the original", self.report(exit_code=2))

    def test_a_test_that_mocks_a_path_function_is_reliable(self):
        self.write("test_app.py", """
            import app
            from unittest import mock
            @mock.patch("os.path.abspath")
            def test_value(_): assert app.answer() == 42
            """)
        self.assertIn("1 change: 1 caught", self.report(exit_code=0))

    def test_whatever_is_mocked(self):
        """Each test replaces every function and class of one module."""
        modules = "builtins genericpath io os os.path posix stat sys threading".split()
        for module in modules:
            name = module.replace(".", "_")
            self.write(f"uses_{name}.py", "def answer():\n    return 42\n")
            self.write(f"test_{name}.py", f"""
                import {module}, uses_{name} as app
                from io import FileIO
                def test_mocked():
                    names, calls, denied = vars({module}), [], PermissionError
                    real = {{name: value for name, value in names.items() if callable(value)}}
                    names.update(dict.fromkeys(real, lambda *given, **_: calls.append(given)))
                    try:
                        answer = app.answer()
                        FileIO("new", "w").close()
                        FileIO("{self.project}/data", "w").close()
                        answer = None
                    except denied:
                        pass
                    finally:
                        names.update(real)
                    assert (answer, calls) == (42, [])
                """)
        count = len(modules)
        totals = f"{count} tests: {count} reliable.\n{count} changes: {count} caught, 0 unnoticed.\n"
        self.assertEqual(self.report("--only=uses_*", exit_code=0), totals)

        # More is watched when the results are kept.
        report = self.report("--only=uses_*", "--keep", str(self.outside / "kept"), exit_code=0)
        self.assertEqual(report, "Kept from earlier: 0 tests.\n" + totals)


unittest.main()
