#!/usr/bin/env python3
"""With --keep, a command carries on from the last one's results, for as long as they stand."""
import os
import sys
import unittest

sys.dont_write_bytecode = True
from harness import Case

os.environ.pop("PYTHONHASHSEED", None)


class Keeping(Case):
    def setUp(self):
        super().setUp()
        self.kept, self.log = self.outside / "kept", self.outside / "log"
        self.log.touch()

    def keep(self, *options, exit_code, **variables):
        return self.report("--keep", str(self.kept), *options, exit_code=exit_code, **variables)

    def write_logging_project(self):
        """Every run adds to the log, even one that only lists the tests."""
        self.write("app.py", "x = 1\ny = 2\n")
        logs = f"with open('{self.log}', 'a') as log: print(__name__, file=log)\n"
        self.write("test_app.py", logs + "import app\ndef test_x(): assert app.x == 1\n")
        self.write("test_bad.py", logs + "def test_bad(): assert False\n")
        self.write("test_unloaded.py", logs + "import absent\n")

    def assert_refused(self, file, *options, named, **variables):
        def state():
            return self.log.read_text(), os.path.isfile(file) and file.read_bytes()

        before = state()
        self.assertEqual(self.report("--keep", str(file), *options, exit_code=2, **variables), "")
        self.assertIn(named, self.errors.splitlines()[-1])
        self.assertEqual(state(), before)

    def test_nothing_is_run_again_after_the_project_moves(self):
        self.write_logging_project()
        self.kept.touch()
        first = self.keep(exit_code=1)
        plain = self.report(exit_code=1)
        self.assertEqual(first.replace("Kept from earlier: 0 tests.\n", ""), plain)
        runs = self.log.read_text()

        self.project = self.project.rename(self.outside / "moved")
        for file in self.project.iterdir():
            os.utime(file, (1, 1))
        self.assertEqual(self.keep(exit_code=1), first.replace("earlier: 0", "earlier: 2"))
        self.assertEqual(self.log.read_text(), runs)

    def test_any_difference_outside_the_tests_forgets_everything(self):
        self.write_logging_project()
        self.keep(exit_code=1)
        self.write("app.py", "x = 1\n")
        self.assertIn("Kept from earlier: 0 tests.", self.keep(exit_code=0))
        self.assertIn("app.py", self.errors)
        self.assertIn("Kept from earlier: 2 tests.", self.keep(exit_code=0))
        self.assertEqual(self.errors, "")

    def test_other_settings_are_refused_even_if_the_project_has_changed(self):
        self.write_logging_project()
        self.keep(exit_code=1)
        self.write("notes.txt", "")
        for option in "--python=python3 --tests=test_* --pytest --test-time=2m --memory=99".split():
            self.assert_refused(self.kept, option, named=option.partition("=")[0])
        self.assert_refused(self.kept, named="hash seed", PYTHONHASHSEED="1")

        (self.project / "notes.txt").unlink()
        same = ["--test-time=60s", "--memory=4096", "--jobs=1", "--time=5m"]
        self.assertIn("earlier: 2 tests", self.keep(*same, exit_code=1, PYTHONHASHSEED="00"))

    def test_an_interpreter_that_is_missing_does_not_tie_the_file_to_it(self):
        self.write_logging_project()
        self.assert_refused(self.kept, "--python=absent", named="absent")

    def test_a_file_inside_the_project_is_refused(self):
        self.write_logging_project()
        self.write("empty", "")
        links = {
            "folder": "client", "to_empty": "client/empty", "dangling": "client/new",
            "twice": "dangling", "client/out": "../log", "client/out_to_new": "../new",
        }
        for name, target in links.items():
            (self.outside / name).symlink_to(target)
        os.link(self.project / "empty", self.outside / "hard")
        for name in ["client/kept", "temp/../client/kept", "folder/kept", "hard", *links]:
            with self.subTest(name):
                self.assert_refused(self.outside / name, named=f"{name}: it's inside the project")

    def test_a_link_to_a_file_outside_the_project_is_followed(self):
        self.write_logging_project()
        self.kept.symlink_to("elsewhere")
        self.keep(exit_code=1)
        self.assertIn("Kept from earlier: 2 tests.", self.keep(exit_code=1))
        self.assertTrue(self.kept.is_symlink())

    def test_a_file_that_can_not_be_written_is_refused(self):
        self.write_logging_project()
        os.mkfifo(self.outside / "pipe")
        for name in ["absent/kept", "log/kept", "temp", "pipe", "/proc/kept", "/dev/null"]:
            with self.subTest(name):
                self.assert_refused(self.outside / name, named=name)

    def test_a_file_that_is_damaged_or_not_ours_is_refused(self):
        self.write_logging_project()
        self.keep(exit_code=1)
        whole = self.kept.read_bytes()
        edited = whole.replace(b"test_x", b"test_y")
        for damaged in [b"Ask about the refunds.\n", b"\n", whole[:-1], whole + b"\n", edited]:
            self.kept.write_bytes(damaged)
            self.assert_refused(self.kept, named=str(self.kept))


unittest.main()
