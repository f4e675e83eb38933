#!/usr/bin/env python3
"""The command finds a project's tests, and sees the lines that they reach, however they do it."""
import sys
import unittest

sys.dont_write_bytecode = True
from harness import Case

ANSWER = "def answer():\n    return 42\n"


class Reach(Case):
    def assert_caught(self, **variables):
        self.assertIn("1 change: 1 caught", self.report(exit_code=0, **variables))

    def test_only_tests_that_reach_the_line_are_run(self):
        log = self.outside / "log"
        self.write("app.py", ANSWER)
        self.write("test_app.py", f"""
            import app
            def note(text):
                with open("{log}", "a") as file:
                    print(text, file=file)
            def test_near(): note(app.answer())
            def test_far(): note("far")
            """)
        self.assertIn("0 caught, 1 unnoticed", self.report(exit_code=1))
        self.assertEqual(sorted(log.read_text().split()), ["42", "42", "43", "far", "far"])

    def test_in_a_child_process(self):
        self.write("app.py", ANSWER)
        self.write("test_app.py", """
            import subprocess, sys
            def test_command():
                code = "import app, os; os._exit(app.answer())"
                assert subprocess.call([sys.executable, "-c", code], cwd="/") == 42
            """)
        self.assert_caught()

    def test_in_a_child_that_has_its_own_pythonpath(self):
        self.write("app.py", ANSWER)
        self.write("test_app.py", """
            import os, subprocess, sys
            def test_command():
                command = [sys.executable, "-c", "import app; assert app.answer() == 42"]
                subprocess.check_call(command, env={**os.environ, "PYTHONPATH": os.getcwd()})
            """)
        self.assert_caught()

    def test_in_a_thread(self):
        self.write("app.py", ANSWER)
        self.write("test_app.py", """
            import app, concurrent.futures
            def test_pool():
                assert concurrent.futures.ThreadPoolExecutor().submit(app.answer).result() == 42
            """)
        self.assert_caught()

    def test_in_a_coroutine(self):
        self.write("app.py", ANSWER)
        self.write("test_app.py", "import app\nasync def test_later(): assert app.answer() == 42")
        self.assert_caught()

    def test_after_the_trace_is_turned_off(self):
        self.write("app.py", ANSWER)
        self.write("test_app.py", """
            import app, sys
            def test_untraced():
                sys.settrace(None)
                assert app.answer() == 42
            """)
        self.assert_caught()

    def test_while_the_trace_is_off_for_a_time(self):
        self.write("app.py", ANSWER)
        self.write("test_app.py", """
            import app, sys
            def test_untraced():
                tracer = sys.gettrace()
                sys.settrace(None)
                assert app.answer() == 42
                sys.settrace(tracer)
            """)
        self.assert_caught()

    def test_in_a_thread_that_turns_its_trace_off(self):
        self.write("app.py", ANSWER)
        self.write("test_app.py", """
            import app, concurrent.futures, sys
            def untraced():
                sys.settrace(None)
                return app.answer()
            def test_pool():
                assert concurrent.futures.ThreadPoolExecutor().submit(untraced).result() == 42
            """)
        self.assert_caught()

    def test_in_a_thread_that_starts_with_no_trace(self):
        self.write("app.py", ANSWER)
        self.write("test_app.py", """
            import app, concurrent.futures, threading
            def test_pool():
                threading.settrace(None)
                assert concurrent.futures.ThreadPoolExecutor().submit(app.answer).result() == 42
            """)
        self.assert_caught()

    def test_a_thread_or_a_doctest_does_not_make_a_test_reach_everything(self):
        self.write("app.py", ANSWER)
        self.write("test_app.py", """
            import app, concurrent.futures, doctest
            def test_pool(): concurrent.futures.ThreadPoolExecutor().submit(int).result()
            def test_doc(): doctest.run_docstring_examples(">>> 1\\n1", {})
            """)
        report = self.report(exit_code=1)
        self.assertIn("2 reliable.\n1 change: 0 caught, 0 unnoticed, 1 reached by no", report)

    def test_a_loop_that_has_no_condition_to_run(self):
        self.write("app.py", "def answer():\n    while True:\n        return 42\n")
        self.write("test_app.py", "import app\ndef test_value(): assert app.answer() == 42")
        self.assertIn("2 changes: 2 caught", self.report(exit_code=0))

    def test_every_line_that_python_may_optimize_away(self):
        """All of these lines run, in every version, so none may be listed as never tried."""
        heads = [
            "if True:", "if(1):", "while 1:", "while (True) :  # spin", "if not 0:", "if 2 > 1:",
            "if False: pass\n  else:", "if 0: pass\n  elif 1:", "if __debug__:", "if 'a':",
        ]
        bodies = [f"  {head}\n    return x\n" for head in heads] + ["  assert True\n", "  1 + 1\n"]
        for jump in "continue", "break":
            loop, branch = "  for _ in 'a':\n", "if x is x.upper: y = x\n"
            bodies.append(f"{loop}    if x:\n      {branch}      {jump}\n    y = x\n")
            bodies.append(f"{loop}    {branch}    else: {jump}\n    y = x\n")
        self.write("app.py", "".join(f"def f{at}(x):\n{body}" for at, body in enumerate(bodies)))
        self.write("test_app.py", f"""
            import app
            def test_calls():
                for at in range({len(bodies)}): getattr(app, f"f{{at}}")("x")
            """)
        self.assertNotIn("no reliable test", self.report(exit_code=1))

    def test_a_constant_in_a_long_statement_at_import(self):
        self.write("app.py", "SIZES = (\n    'small',\n    7,\n)\n")
        self.write("test_app.py", "from app import SIZES\ndef test_sizes(): assert 7 in SIZES")
        self.assert_caught()

    def test_in_the_setup_of_a_class_in_a_package(self):
        self.write("src/app/__init__.py", ANSWER)
        self.write("tests/__init__.py", "")
        self.write("tests/helpers.py", "from app import answer")
        self.write("tests/test_app.py", """
            import unittest
            from .helpers import answer
            class Answer(unittest.TestCase):
                @classmethod
                def setUpClass(cls): cls.value = answer()
                def test_value(self):
                    with self.subTest(): self.skipTest("only a part")
                    with self.subTest(): self.assertEqual(self.value, 42)
            """)
        self.assert_caught()

    def test_in_the_copy_when_the_original_is_on_the_path(self):
        self.write("lib/app.py", ANSWER)
        self.write("test_app.py", """
            import app
            class TestAnswer:
                def test_value(self): assert app.answer() == 42
            """)
        self.assert_caught(PYTHONPATH=str(self.project / "lib"))


unittest.main()
