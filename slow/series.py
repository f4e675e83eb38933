#!/usr/bin/env python3
"""Work that's too much for one command with --keep is finished by the next ones.

It needs a quiet machine, and the gate runs its scripts side by side. So run this one by hand, in an
empty folder, with the built program's path in PROGRAM.
"""
import subprocess
import sys
import unittest
from pathlib import Path

sys.dont_write_bytecode = True
sys.path.append(str(Path(__file__).parent / "../test"))
from harness import Case

ALL_CAUGHT = "12 changes: 12 caught, 0 unnoticed.\n"


class Series(Case):
    def setUp(self):
        super().setUp()
        self.options = ["--keep", str(self.outside / "kept"), "-j", "1"]
        self.write("app.py", "".join(f"def f{n}():\n    return {n}\n" for n in range(12)))
        tests = (f"def test_{n}(): sleep(0.2); assert app.f{n}() == {n}\n" for n in range(12))
        self.write("test_app.py", "import app\nfrom time import sleep\n" + "".join(tests))

    def test_short_commands_add_up(self):
        self.assertIn("before the rest were run", self.report(*self.options, "-t3s", exit_code=1))
        for _ in range(19):
            process = self.start(*self.options, "-t3s")
            process.wait()
            report = self.finish(process, int(process.returncode != 0))
            if process.returncode == 0:
                break
        self.assertEqual(process.returncode, 0)
        self.assertTrue(report.endswith(ALL_CAUGHT), report)

    def test_a_command_that_is_killed_outright(self):
        process = self.start(*self.options)
        self.assertRaises(subprocess.TimeoutExpired, process.wait, 15)
        process.kill()
        process.communicate()
        self.temp = self.outside / "another"  # The killed command's copies stay.
        self.temp.mkdir()
        report = self.report(*self.options, exit_code=0)
        self.assertRegex(report, r"Kept from earlier: [1-9]")
        self.assertTrue(report.endswith(ALL_CAUGHT), report)


unittest.main()
