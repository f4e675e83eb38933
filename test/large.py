#!/usr/bin/env python3
"""A project with far more changes than there's time for still gets a whole report, on time."""
import re
import sys
import time
import unittest

sys.dont_write_bytecode = True
from harness import Case

FILES, FUNCTIONS, CHANGES_IN_A_FUNCTION = 1000, 25, 4


class Large(Case):
    def write_a_hundred_thousand_changes(self):
        code = "".join(f"def f{n}(a):\n    return a < {n}\n" for n in range(FUNCTIONS))
        for number in range(FILES):
            self.write(f"app/m{number}.py", code)
        self.write("test_app.py", f"""
            import importlib
            def test_calls():
                for number in range(0, {FILES}, 10):
                    assert importlib.import_module(f"app.m{{number}}").f9(0)
            """)

    def test_a_hundred_thousand_changes(self):
        self.write_a_hundred_thousand_changes()
        started = time.monotonic()
        report = self.report("--time=6s", exit_code=1)
        self.assertLess(time.monotonic() - started, 30)
        total = FILES * FUNCTIONS * CHANGES_IN_A_FUNCTION
        caught = int(re.search(rf"{total:,} changes: (\d+) caught", report)[1])
        self.assertEqual(report.count("«"), total - caught)
        self.assertIn("Never tried: time ran out", report)

    def test_results_are_kept_for_a_hundred_thousand_changes(self):
        self.write_a_hundred_thousand_changes()
        keep = ["--keep", str(self.outside / "kept")]
        self.assertIn("100 changes: 2 caught", self.report(*keep, "--only=app/m0.py", exit_code=1))

        for number in range(10 * FILES):
            self.write(f"docs/{number % 100}/{number}.md", "New.")
        started = time.monotonic()
        report = self.report(*keep, "--time=1ms", exit_code=1)
        self.assertLess(time.monotonic() - started, 30)
        self.assertIn("earlier: 1 test.\n1 test: 1 reliable.\n100,000 changes: 2 caught", report)

    def test_a_table_of_many_lines_does_not_hold_up_the_tests(self):
        self.write("app.py", "x = 1")
        self.write("table.py", "ROWS = [\n" + "    (1, 2),\n" * 50_000 + "]\n")
        tests = "".join(f"def test_{number}(): assert app.x == 1\n" for number in range(8))
        self.write("test_app.py", "import app\n" + tests)

        started = time.monotonic()
        report = self.report("--time=20s", "--jobs=4", exit_code=1)
        self.assertIn("8 reliable.\n100,001 changes: 1 caught", report)
        self.assertLess(time.monotonic() - started, 20)


unittest.main()
