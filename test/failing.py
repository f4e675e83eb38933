#!/usr/bin/env python3
"""If the command fails midway, it reports what it knows, and blames no test or change for it."""
import itertools
import re
import shutil
import sys
import unittest
from pathlib import Path

sys.dont_write_bytecode = True
from harness import Case

# What a wrapper does to spoil one run, and what the command should then say.
FAILURES = [
    ("exec /missing/python", "wrapper: it ended before the test began"),
    ("kill -9 $$", "wrapper: it ended before the test began"),
    ('set -- "$@" --answer=/dev/full', "No space left on device"),
]


class Failing(Case):
    def report_with_wrapper(self, use, command):
        """The interpreter is a script, which runs `command` first on that one use."""
        self.wrapper, count = self.outside / "wrapper", self.outside / "count"
        count.write_text("")
        self.wrapper.write_text(
            f"#!/bin/sh\necho >> {count}\n"
            f"if [ $(wc -l < {count}) = {use} ]; then {command}; fi\n"
            f'exec {sys.executable} "$@"\n'
        )
        self.wrapper.chmod(0o755)
        return self.report("-j", "1", f"--python={self.wrapper}", exit_code=2)

    def test_the_interpreter_vanishes(self):
        shutil.copytree(Path(__file__).parent / "../example", self.project, dirs_exist_ok=True)
        report = self.report_with_wrapper(20, 'rm "$0"')
        self.assertIn("4 tests: 3 reliable.\n16 changes: ", report)
        counts = re.sub(r"\(.*\)", "", report.rpartition(":")[2])
        self.assertEqual(sum(map(int, re.findall(r"\d+", counts))), 16)
        self.assertIn("never tried", counts)
        self.assertIn(str(self.wrapper), self.errors)

    def test_each_kind_of_failure_in_each_run(self):
        self.write("app.py", "x = 1\ny = 2\n")
        self.write("test_app.py", "import app\ndef test_x(): assert app.x == 1")
        for (command, reason), use in itertools.product(FAILURES, range(2, 10)):
            with self.subTest(command=command, use=use):
                report = self.report_with_wrapper(use, command)
                self.assertIn(reason, self.errors.splitlines()[-1])

                # The fence's trial and the survey take four runs, a catch four, and the last is 9.
                if use <= 4:
                    self.assertEqual(report, "")
                else:
                    caught = int(use > 8)
                    self.assertEqual(report.splitlines()[-2:], [
                        "1 test: 1 reliable.",
                        f"2 changes: {caught} caught, 0 unnoticed, "
                        f"{2 - caught} never tried for lack of time.",
                    ])

    def test_a_trace_that_can_not_be_saved(self):
        self.write("app.py", "x = 1")
        self.write("test_app.py", "import app\ndef test_x(): assert app.x == 1")
        self.assertEqual(self.report_with_wrapper(4, 'set -- "$@" --trace=/dev/full'), "")
        self.assertIn("No space left on device", self.errors)

    def test_a_change_that_keeps_its_own_run_from_answering_is_caught(self):
        self.write("app.py", "is_frugal = True")
        self.write("test_app.py", """
            import app, resource
            def test_leaks():
                app.is_frugal or resource.setrlimit(resource.RLIMIT_NOFILE, (0, 0))
            """)
        self.assertIn("1 change: 1 caught", self.report(exit_code=0))


unittest.main()
