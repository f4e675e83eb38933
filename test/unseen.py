#!/usr/bin/env python3
"""However a test runs a line, it's run against the change there, even if the trace can't follow."""
import itertools
import sys
import unittest

sys.dont_write_bytecode = True
from harness import Case

# Each way is tried in each place. `load` returns a function of app.py, which `check` calls.
WAYS = [
    "check(load())",
    "answer = load(); sys.settrace(None); check(answer)",
    "sys.settrace(None); check(load())",
    "answer = load(); overflow(); check(answer)",
    "overflow(); check(load())",
    "in_thread(lambda run: _thread.start_new_thread(run, ()), lambda: check(load()))",
]

# `work` takes one of those ways, and `command` is a Python that calls it.
PLACES = [
    "work()",
    "in_thread(lambda run: threading.Thread(target=run).start(), work)",
    "in_fork(work)",
    "subprocess.check_call(command)",
]

# These start a Python that isn't watched.
UNWATCHED = [
    "subprocess.check_call(command, env={})",
    "subprocess.check_call(command, env={**os.environ, 'PYTHONPATH': '.'})",
    "subprocess.check_call(command, env={'PYTHONPATH': os.environ['PYTHONPATH']})",
    "subprocess.check_call(command, env={**os.environb, b'PYTHONPATH': b'.'})",
    "os.environ.clear(); subprocess.check_call(command)",
    "subprocess.check_call([command[0], '-I', *command[1:]])",
    "subprocess.check_call([command[0], '-W', 'error', '-BE', *command[1:]])",
    "subprocess.check_call([command[0], '-S', *command[1:]])",
    "subprocess.check_call(['env', '-i', *command])",
    "subprocess.check_call('PYTHONPATH=. ' + shlex.join(command), shell=True)",
    "assert os.system('PYTHONPATH=. ' + shlex.join(command)) == 0",
    "assert os.spawnve(os.P_WAIT, command[0], command, {}) == 0",
    "assert os.waitpid(os.posix_spawn(command[0], command, {}), 0)[1] == 0",
]

TEST = """
import _thread, multiprocessing, os, queue, runpy, shlex, subprocess, sys, threading
command = [sys.executable, __file__]

def load(): return runpy.run_path("app.py")["answer"]
def check(answer): assert answer() == 42

def overflow():
    def deeper(): deeper()
    try:
        deeper()
    except RecursionError:
        pass

def in_thread(start, run):
    passed = queue.Queue()
    def report():
        try:
            passed.put(run() is None)
        except AssertionError:
            passed.put(False)
    start(report)
    assert passed.get()

def in_fork(run):
    process = multiprocessing.get_context("fork").Process(target=run)
    process.start()
    process.join()
    assert process.exitcode == 0

def work(): {way}
def test_it(): {place}
if __name__ == "__main__": work()
"""


class Unseen(Case):
    def setUp(self):
        super().setUp()
        self.write("app.py", "def answer():\n    return 42\n")

    def assert_caught(self, way, place):
        with self.subTest(way=way, place=place):
            self.write("test_app.py", TEST.format(way=way, place=place))
            self.assertIn("1 test: 1 reliable.\n1 change: 1 caught", self.report(exit_code=0))

    def test_each_way_in_each_place(self):
        for way, place in itertools.product(WAYS, PLACES):
            self.assert_caught(way, place)

    def test_each_child_that_is_not_watched(self):
        for place in UNWATCHED:
            self.assert_caught("check(load())", place)

    def test_a_child_that_is_watched_does_not_make_a_test_reach_everything(self):
        self.write("test_app.py", """
            import app, os, subprocess, sys
            command = [sys.executable, "-B", "-c", "import app"]
            def test_plain(): subprocess.check_call(command)
            def test_more(): subprocess.check_call(command, env={**os.environ, "MORE": "1"})
            def test_other(): subprocess.check_call(["ls", "-S"])
            """)
        report = self.report(exit_code=1)
        self.assertIn("3 reliable.\n1 change: 0 caught, 0 unnoticed, 1 reached by no", report)


unittest.main()
