#!/usr/bin/env python3
"""The command stops on time or at a signal, reports what it knows, and leaves nothing running."""
import os
import signal
import sys
import time
import unittest

sys.dont_write_bytecode = True
from harness import Case


class Stopping(Case):
    def write_test_that_hangs(self, condition):
        """The test ignores SIGTERM, and starts a process in a session of its own."""
        self.pids = self.outside / "pids"
        self.write("app.py", "ready = True")
        self.write("test_app.py", f"""
            import os, signal, subprocess, time, app
            def test_waits():
                if {condition}:
                    signal.signal(signal.SIGTERM, signal.SIG_IGN)
                    child = subprocess.Popen(["sleep", "100"], start_new_session=True)
                    with open("{self.pids}.new", "w") as file:
                        print(os.getpid(), child.pid, file=file)
                    os.rename("{self.pids}.new", "{self.pids}")
                    time.sleep(100)
            """)

    def assert_nothing_is_running(self):
        for pid in self.pids.read_text().split():
            self.assertRaises(ProcessLookupError, os.kill, int(pid), 0)

    def test_an_endless_run_is_stopped(self):
        self.write_test_that_hangs("not app.ready")
        self.assertIn("1 caught (1 by a run that had to be stopped)", self.report(exit_code=0))
        self.assert_nothing_is_running()

    def test_a_run_that_fills_the_memory_is_stopped(self):
        self.write("app.py", "ready = True")
        self.write("test_app.py", "import app\ndef test_grows(): app.ready or bytearray(600 << 20)")
        self.assertIn("1 change: 1 caught, ", self.report("--memory=500", exit_code=0))

    def test_a_test_that_always_hangs_is_set_aside(self):
        self.write_test_that_hangs("True")
        report = self.report("--test-time=4s", exit_code=2)
        self.assertIn("test_app.py: test_waits: it took too long", report)
        self.assert_nothing_is_running()

    def test_a_test_that_is_only_slow_under_the_trace_is_reliable(self):
        self.write("app.py", "x = 1")
        self.write("test_app.py", """
            import app, sys, time
            def test_works_hard():
                time.sleep(4 if sys.gettrace() else 0.2)
                assert app.x == 1
            """)
        self.assertIn("1 change: 1 caught", self.report("--test-time=3s", exit_code=0))

    def test_time_runs_out_before_the_tests_are_known(self):
        self.write_test_that_hangs("True")
        started = time.monotonic()
        report = self.report("--time=4s", exit_code=1)
        self.assertLess(time.monotonic() - started, 10)
        self.assertIn("0 caught, 0 unnoticed, 1 never tried for lack of time", report)
        self.assertNotIn("Set aside", report)
        self.assert_nothing_is_running()

    def test_a_test_that_passes_leaves_nothing_running(self):
        self.pids = self.outside / "pids"
        self.write("app.py", "x = 1")
        self.write("test_app.py", f"""
            import app, subprocess
            def test_starts_a_daemon():
                subprocess.check_call("setsid sleep 100 & echo $! >> {self.pids}", shell=True)
            """)
        self.assertIn("0 caught, 1 unnoticed", self.report(exit_code=1))
        self.assertEqual(len(self.pids.read_text().split()), 3)
        self.assert_nothing_is_running()

    def test_time_runs_out_whatever_the_tests_do(self):
        self.pids = self.outside / "pids"
        self.write("app.py", "x = 1")
        self.write("test_app.py", f"""
            import os, signal, time
            def note():
                with open("{self.pids}", "a") as file:
                    print(os.getpid(), file=file)
            def test_stops_itself():
                note()
                os.kill(os.getpid(), signal.SIGSTOP)
            def test_floods_its_output():
                note()
                for _ in range(10_000):
                    print("." * 100_000)
                    time.sleep(0.01)
            def test_never_exits():
                import threading
                note()
                threading.Thread(target=time.sleep, args=[100]).start()
            def test_signals_its_group():
                note()
                os.killpg(0, signal.SIGTERM)
            """)
        started = time.monotonic()
        report = self.report("--time=4s", "--jobs=4", exit_code=1)
        self.assertLess(time.monotonic() - started, 10)
        self.assertIn("test_signals_its_group: it was killed by signal 15", report)
        self.assertIn("0 caught, 0 unnoticed, 1 never tried for lack of time", report)
        self.assertEqual(len(self.pids.read_text().split()), 4)
        self.assert_nothing_is_running()

    def test_a_signal_is_not_taken_for_an_endless_run(self):
        self.write_test_that_hangs("not app.ready")
        process = self.start()
        while not self.pids.exists() and process.poll() is None:
            time.sleep(0.02)
        process.send_signal(signal.SIGTERM)
        report = self.finish(process, -signal.SIGTERM)
        self.assertIn("0 caught, 0 unnoticed, 1 never tried for lack of time", report)
        self.assert_nothing_is_running()


unittest.main()
