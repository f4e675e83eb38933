#!/usr/bin/env python3
"""Nothing that a test starts can change the original. The harness checks it after each test."""
import os
import platform
import resource
import sys
import unittest
import venv

sys.dont_write_bytecode = True
from harness import Case

CAUGHT = "1 test: 1 reliable.\n1 change: 1 caught, 0 unnoticed.\n"
WARNING = "this machine can't protect the original"

# An interpreter on a machine whose kernel has no seccomp call, which a filter of its own fakes.
OLD_KERNEL = f"""#!{sys.executable} -S
import ctypes, os, struct, sys
load, if_seccomp = (0x20, 0, 0, 0), (0x15, 0, 1, 317)
fail, allow = (6, 0, 0, 0x50026), (6, 0, 0, 0x7FFF0000)
code = struct.pack("HBBI" * 4, *load, *if_seccomp, *fail, *allow)
libc, buffer = ctypes.CDLL(None), ctypes.create_string_buffer(code)
assert libc.prctl(38, 1, 0, 0, 0) == 0
assert libc.prctl(22, 2, struct.pack("HP", 4, ctypes.addressof(buffer))) == 0
os.execv(sys.executable, [sys.executable, *sys.argv[1:]])
"""


class Fencing(Case):
    def setUp(self):
        super().setUp()
        self.write("shop.py", "def fee():\n    return 499\n")
        self.write("data.txt", "keep\n")

    def report_on(self, code, *options, exit_code=0):
        self.write("test_shop.py", f"""
            import os, shop, sqlite3, subprocess, sys
            HOME = os.environ["SHOP_HOME"]
            def libc(): return __import__("ctypes").CDLL(None)
            def test_fee():
                {code}
                assert shop.fee() == 499
            """)
        return self.report(*options, exit_code=exit_code, SHOP_HOME=str(self.project))

    def test_a_shell_command_whose_result_is_ignored(self):
        self.assertEqual(self.report_on("os.system('echo gone > $SHOP_HOME/data.txt')"), CAUGHT)
        self.assertEqual((self.project / "data.txt").read_text(), "keep\n")
        self.assertNotIn(WARNING, self.errors)

    def test_a_test_that_needs_to_change_the_original_is_set_aside(self):
        for code in [
            "subprocess.check_call(['rm', HOME + '/data.txt'])",
            "subprocess.check_call(['mv', HOME + '/data.txt', 'moved.txt'])",
            "subprocess.check_call(['touch', HOME + '/data.txt'])",
            "subprocess.check_call(['touch', HOME + '/new.txt'])",
            "assert libc().unlink(os.fsencode(HOME + '/data.txt')) == 0",
            "sqlite3.connect(':memory:').execute('ATTACH ? AS new', [HOME + '/new.db'])",
            "subprocess.check_call([sys.executable, '-I', '-c', 'open(\"a\", \"w\")'], cwd=HOME)",
        ]:
            with self.subTest(code):
                self.write("data.txt", "keep\n")
                self.assertIn("1 test: 0 reliable.", self.report_on(code, exit_code=2))

    def test_writing_just_beside_the_original(self):
        code = "assert os.system('echo gone > $SHOP_HOME/../beside.txt') == 0"
        self.assertEqual(self.report_on(code), CAUGHT)
        self.assertEqual((self.outside / "beside.txt").read_text(), "gone\n")

    def test_changing_the_copy(self):
        command = 'echo gone > data.txt && mv data.txt "$TMPDIR"'
        code = f"assert open('data.txt').read() == 'keep\\n' and os.system({command!r}) == 0"
        self.assertEqual(self.report_on(code), CAUGHT)

    def test_a_daemon_is_held_to_the_same_rule(self):
        work = "sleep 0.1; echo gone > $SHOP_HOME/data.txt; echo gone > here && echo done"
        command = f"env -i SHOP_HOME=$SHOP_HOME setsid sh -c '{work}' &"
        code = f"assert subprocess.check_output({command!r}, shell=True) == b'done\\n'"
        self.assertEqual(self.report_on(code), CAUGHT)

    def test_a_hard_link_from_outside(self):
        os.link(self.project / "data.txt", self.outside / "twin.txt")
        command = "echo gone > $SHOP_HOME/../twin.txt; ln data.txt own.txt && echo gone > own.txt"
        self.assertEqual(self.report_on(f"assert os.system({command!r}) == 0"), CAUGHT)

    def test_a_program_that_crashes_in_the_original_leaves_no_core_there(self):
        limits = resource.getrlimit(resource.RLIMIT_CORE)
        self.addCleanup(resource.setrlimit, resource.RLIMIT_CORE, limits)
        resource.setrlimit(resource.RLIMIT_CORE, (limits[1], limits[1]))
        self.assertEqual(self.report_on("os.system('cd $SHOP_HOME; kill -SEGV $$')"), CAUGHT)

    def test_a_ring_of_calls_that_could_not_be_seen_is_not_offered(self):
        code = "assert libc().syscall(425, 1, bytes(120)) == -1"
        self.assertEqual(self.report_on(code), CAUGHT)

    def test_commands_that_leave_the_original_as_it_is(self):
        venv.create(self.project / "venv", symlinks=True)
        commands = [
            "cp -a $SHOP_HOME/. $TMPDIR/all",
            "mkdir -p $SHOP_HOME/venv/bin $SHOP_HOME/../beside",
            "rm -f $SHOP_HOME/missing",
            "flock $SHOP_HOME/data.txt true",
            "$SHOP_HOME/venv/bin/python -I -c 'import json'",
            "cd $SHOP_HOME && cat data.txt > /dev/stdout | cat > /dev/null",
        ]
        code = f"for line in {commands}: subprocess.check_call(line, shell=True)"
        self.assertEqual(self.report_on(code), CAUGHT)

    def test_a_program_that_hides_its_memory_can_still_write_elsewhere(self):
        code = "assert libc().prctl(4, 0, 0, 0, 0) == 0; os.mkdir('new')"
        self.assertEqual(self.report_on(code), CAUGHT)

    def assert_goes_on_with_a_warning(self, interpreter):
        python = self.outside / "python"
        python.write_text(interpreter)
        python.chmod(0o755)
        self.assertEqual(self.report_on("pass", f"--python={python}"), CAUGHT)
        self.assertEqual(self.errors.count(WARNING), 1)
        self.assertIn(WARNING, self.errors.splitlines()[0])
        report = self.report_on("open(HOME + '/data.txt', 'w')", f"--python={python}", exit_code=2)
        self.assertIn("it would change the original", report)

    @unittest.skipUnless(platform.machine() == "x86_64", "the call has another number here")
    def test_a_kernel_that_can_not_protect_the_original(self):
        self.assert_goes_on_with_a_warning(OLD_KERNEL)

    def test_a_python_that_can_not_ask_the_kernel(self):
        (self.outside / "ctypes.py").write_text("raise ImportError('it was not built')")
        self.assert_goes_on_with_a_warning(
            f'#!/bin/sh\nPYTHONPATH={self.outside} exec {sys.executable} "$@"\n'
        )


unittest.main()
