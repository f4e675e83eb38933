#!/usr/bin/env python3
"""A program's system call fails if it would change the original, and only then."""
import platform
import sys
import unittest

sys.dont_write_bytecode = True
import drawn_calls
from harness import Case


class SystemCalls(Case):
    @unittest.skipUnless(platform.machine() == "x86_64", "the calls have other numbers here")
    def test_drawn_calls(self):
        world = self.outside / "world"
        world.mkdir()
        drawn_calls.reset(world, keeps_project=False)
        self.project = world / "above/client"
        self.write("app.py", "x = 1")
        self.write("test_app.py", f"""
            import subprocess, sys
            def test_calls():
                command = [sys.executable, "-I", "{drawn_calls.__file__}", "{world}"]
                run = subprocess.run(command, capture_output=True, text=True)
                assert run.returncode == 0, run.stderr.splitlines()[-1]
            """)
        self.assertIn("1 test: 1 reliable.\n1 change: 0 caught, 1 un", self.report(exit_code=1))


unittest.main()
