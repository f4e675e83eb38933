#!/usr/bin/env python3
"""However a command with --keep is cut short, the next one carries on from where it got to."""
import signal
import sys
import time
import unittest

sys.dont_write_bytecode = True
from harness import Case

signal.signal(signal.SIGINT, signal.default_int_handler)  # A background job starts with it ignored.


class CarryingOn(Case):
    def setUp(self):
        super().setUp()
        self.folder = self.outside / "results"
        self.folder.mkdir()
        self.options = ["--keep", str(self.folder / "kept"), "-j", "1"]

    def write_test_that_hangs(self, condition):
        """`test_x` catches the first change. Then `test_y` hangs while a marker exists."""
        self.marker, self.hanging = self.outside / "marker", self.outside / "hanging"
        self.marker.touch()
        self.write("app.py", "x = 1\ny = 2\n")
        self.write("test_app.py", f"""
            import app, os, time
            def test_x(): assert app.x == 1
            def test_y():
                while {condition} and os.path.exists("{self.marker}"):
                    open("{self.hanging}", "w").close()
                    time.sleep(0.05)
                assert app.y == 2
            """)

    def start_and_wait_for_hang(self):
        process = self.start(*self.options)
        while not self.hanging.exists() and process.poll() is None:
            time.sleep(0.02)
        return process

    def test_after_a_signal(self):
        self.write_test_that_hangs("app.y != 2")
        process = self.start_and_wait_for_hang()
        process.send_signal(signal.SIGINT)
        self.assertIn("2 changes: 1 caught", self.finish(process, -signal.SIGINT))
        report = self.report(*self.options, "--time=1ms", exit_code=1)
        self.assertIn("earlier: 2 tests.\n2 tests: 2 reliable.\n2 changes: 1 caught", report)

    def test_after_being_killed_while_checking_tests(self):
        self.write_test_that_hangs("True")
        process = self.start_and_wait_for_hang()
        time.sleep(10)
        process.kill()
        self.marker.unlink()
        process.communicate()
        self.temp = self.outside / "another"  # The killed command's copies stay.
        self.temp.mkdir()
        self.assertIn("Kept from earlier: 1 test.\n", self.report(*self.options, exit_code=0))

    def test_after_a_run_that_could_not_be_made(self):
        self.write("app.py", "x = 1\ny = 2\n")
        self.write("test_app.py", "import app\ndef test_x(): assert app.x == 1\ndef test_y(): pass")
        wrapper, count = self.outside / "wrapper", self.outside / "count"
        wrapper.write_text(
            f"#!/bin/sh\necho >> {count}\n"
            f"case $(wc -l < {count}) in 5|9) exit;; esac\n"
            f'exec {sys.executable} "$@"\n'
        )
        wrapper.chmod(0o755)
        self.options.append(f"--python={wrapper}")

        # Run 5 is the second test's first, and run 9 is the first with a change.
        self.assertEqual(self.report(*self.options, exit_code=2), "")
        self.assertIn("earlier: 1 test.\n2 tests", self.report(*self.options, exit_code=2))
        self.assertIn("earlier: 2 tests.", self.report(*self.options, exit_code=1))

    def test_a_save_that_fails_while_checking_tests_stops_the_command(self):
        self.write_test_that_hangs("True")
        process = self.start_and_wait_for_hang()
        self.folder.rename(self.outside / "gone")
        report = self.finish(process, 2)
        self.assertIn("1 test: 1 reliable. Time ran out", report)
        self.assertIn("0 caught, 0 unnoticed, 2 never tried", report)
        self.assertIn("results/kept: no such file or folder", self.errors.splitlines()[-1])

    def test_a_save_that_fails_in_the_trials_does_not_pass_for_an_endless_run(self):
        self.write_test_that_hangs("app.y != 2")
        process = self.start_and_wait_for_hang()
        self.folder.rename(self.outside / "gone")
        self.assertIn("2 changes: 1 caught, 0 unnoticed, 1 ", self.finish(process, 2))

    def test_a_link_that_comes_to_lead_into_the_project_is_not_followed(self):
        self.write_test_that_hangs("True")
        process = self.start_and_wait_for_hang()
        self.folder.rename(self.outside / "gone")
        self.folder.symlink_to(self.project)
        self.assertIn("2 never tried", self.finish(process, 2))


unittest.main()
