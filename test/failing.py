#!/usr/bin/env python3
"""If the command fails midway, it reports what it knows, and blames no test or change for it."""
import re
import shutil
import sys
import unittest
from pathlib import Path

sys.dont_write_bytecode = True
from harness import Case


class Failing(Case):
    def report_with_wrapper(self, use, command):
        """The interpreter is a script, which runs `command` first on that one use."""
        self.wrapper, count = self.outside / "wrapper", self.outside / "count"
        count.write_text("")
        self.wrapper.write_text(
            f"#!/bin/sh\necho >> {count}\n"
            f"if [ $(wc -l < {count}) = {use} ]; then {command}; fi\n"
            f'exec {sys.executable} "$@"\n'
        )
        self.wrapper.chmod(0o755)
        return self.report("-j", "1", f"--python={self.wrapper}", exit_code=2)

    def test_the_interpreter_vanishes(self):
        shutil.copytree(Path(__file__).parent / "../example", self.project, dirs_exist_ok=True)
        report = self.report_with_wrapper(20, 'rm "$0"')
        self.assertIn("4 tests: 3 reliable.\n16 changes: ", report)
        counts = re.sub(r"\(.*\)", "", report.rpartition(":")[2])
        self.assertEqual(sum(map(int, re.findall(r"\d+", counts))), 16)
        self.assertIn("never tried", counts)
        self.assertIn(str(self.wrapper), self.errors)


unittest.main()
