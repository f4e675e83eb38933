#!/usr/bin/env python3
"""Runs can't affect the original or each other. The harness checks the original after each test."""
import sys
import tempfile
import unittest
import venv
from pathlib import Path

sys.dont_write_bytecode = True
from harness import Case


class Isolation(Case):
    def test_each_run_has_a_new_copy_with_one_change(self):
        log = self.outside / "log"
        self.write("a.py", "x = 10\ny = 20\n")
        self.write("b.py", "z = 30\n")
        self.write("test_app.py", f"""
            import a, b, os, tempfile
            def test_makes_a_mess():
                with open("{log}", "a") as file:
                    file.write(f"{{a.x}},{{a.y}},{{b.z}} ")
                os.mkdir("mess")
                os.mkdir(tempfile.gettempdir() + "/mess")
                os.remove("b.py")
            """)
        self.assertIn("0 caught, 3 unnoticed", self.report("--jobs=3", exit_code=1))
        self.assertEqual(
            sorted(log.read_text().split()),
            ["10,20,30", "10,20,30", "10,20,31", "10,21,30", "11,20,30"],
        )

    def test_a_link_does_not_lead_back_to_the_original(self):
        self.write("app.py", "x = 1")
        self.write("data", "precious")
        (self.project / "link").symlink_to(self.project / "data")
        (self.project / "way_out").symlink_to(self.outside)
        self.write("test_app.py", """
            import app, os, subprocess
            def test_writes():
                subprocess.check_call("echo changed > link", shell=True)
                assert open("data").read() == "changed\\n" and not os.path.lexists("way_out")
            """)
        self.assertIn("1 test: 1 reliable", self.report(exit_code=1))
        self.assertIn("left way_out out of the copies", self.errors)

    def test_a_test_that_names_the_original_is_stopped(self):
        self.write("app.py", "x = 1")
        self.write("test_app.py", f"""
            import os, pathlib, shutil, subprocess, sys
            ROOT = "{self.project}"
            def test_writes(): pathlib.Path(ROOT, "app.py").write_text("")
            def test_moves(): os.rename("app.py", ROOT + "/new.py")
            def test_removes(): shutil.rmtree(ROOT)
            def test_child_writes():
                subprocess.check_call([sys.executable, "-c", f"open('{{ROOT}}/new', 'w')"])
            def test_imports():
                sys.path.insert(0, ROOT)
                import app
            def test_reads(): open(ROOT + "/app.py").read()
            """)
        report = self.report(exit_code=1)
        self.assertEqual(report.count("PermissionError: it would change the original"), 3)
        self.assertIn("test_imports: PermissionError: it runs the original", report)
        self.assertIn("6 tests: 1 reliable", report)

    def test_a_test_that_starts_to_fail_by_itself_gets_no_credit(self):
        counter = self.outside / "counter"
        self.write("app.py", "x = 1\ny = 2\n")
        self.write("test_app.py", f"""
            import app
            def test_wears_out():
                with open("{counter}", "a") as file:
                    assert file.tell() < 3, "worn out"
                    file.write(".")
            def test_weak(): pass
            """)
        report = self.report("--jobs=1", exit_code=1)
        self.assertIn("test_wears_out: AssertionError: worn out", report)
        self.assertIn("0 caught, 2 unnoticed", report)

    def test_a_test_that_fails_now_and_then_gets_no_credit(self):
        counter = self.outside / "counter"
        self.write("app.py", "".join(f"x = {number}\n" for number in range(20)))
        self.write("test_app.py", f"""
            import app
            def test_flaky():
                with open("{counter}", "a") as file:
                    file.write(".")
                    assert file.tell() % 10, "bad luck"
            """)
        report = self.report("--jobs=1", exit_code=2)
        self.assertIn("test_flaky: AssertionError: bad luck", report)
        self.assertIn("0 caught, 0 unnoticed", report)

    def test_two_commands_at_once(self):
        self.write("app.py", "x = 1\ny = 2\n")
        self.write("test_app.py", "import app\ndef test_x(): assert app.x == 1")
        first, second = self.start(), self.start()
        first_report, _ = first.communicate()
        self.assertIn("1 caught, 1 unnoticed", first_report)
        self.assertEqual(self.finish(second, 1), first_report)

    def test_the_interpreter_may_be_in_the_project_and_in_the_temporary_folder(self):
        self.write("app.py", "x = 1")
        self.write("test_app.py", "import app, sys\ndef test_x(): assert 'venv' in sys.prefix")
        venv.create(self.project / "venv", symlinks=True)
        python = self.project / "venv/bin/python"
        report = self.report(f"--python={python}", exit_code=1, TMPDIR=str(self.outside))
        self.assertIn("1 test: 1 reliable.\n1 change: 0 caught, 1 unnoticed.", report)

    def test_exiting_with_0_is_not_passing(self):
        self.write("app.py", "import os\nready = True\nready or os._exit(os.EX_OK)")
        self.write("test_app.py", "import app\ndef test_nothing(): pass")
        self.assertIn("2 changes: 2 caught", self.report(exit_code=0))

    def test_a_socket_fits_in_the_temporary_folder(self):
        """A socket's path has at most 107 bytes, so little of that may go on our own folders."""
        short = tempfile.TemporaryDirectory(dir="/tmp")
        self.addCleanup(short.cleanup)
        self.temp = Path(short.name)
        self.write("app.py", "x = 1")
        self.write("test_app.py", f"""
            import app, multiprocessing, tempfile
            def test_shares():
                with multiprocessing.Manager() as manager:
                    assert manager.Value("i", app.x).value == 1
            def test_has_room():
                assert len(tempfile.gettempdir()) - len("{self.temp}") <= 60
            """)
        self.assertIn("2 tests: 2 reliable.", self.report(exit_code=0))


unittest.main()
