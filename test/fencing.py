#!/usr/bin/env python3
"""Nothing that a test starts can change the original. The harness checks it after each test."""
import sys
import unittest

sys.dont_write_bytecode = True
from harness import Case

CAUGHT = "1 test: 1 reliable.\n1 change: 1 caught, 0 unnoticed.\n"


class Fencing(Case):
    def setUp(self):
        super().setUp()
        self.write("shop.py", "def fee():\n    return 499\n")
        self.write("data.txt", "keep\n")

    def report_on(self, code, *options, exit_code=0):
        self.write("test_shop.py", f"""
            import ctypes, os, shop, sqlite3, subprocess, sys
            HOME = os.environ["SHOP_HOME"]
            def test_fee():
                {code}
                assert shop.fee() == 499
            """)
        return self.report(*options, exit_code=exit_code, SHOP_HOME=str(self.project))

    def test_a_shell_command_whose_result_is_ignored(self):
        self.assertEqual(self.report_on("os.system('echo gone > $SHOP_HOME/data.txt')"), CAUGHT)
        self.assertEqual((self.project / "data.txt").read_text(), "keep\n")

    def test_a_test_that_needs_to_change_the_original_is_set_aside(self):
        for code in [
            "subprocess.check_call(['rm', HOME + '/data.txt'])",
            "subprocess.check_call(['mv', HOME + '/data.txt', 'moved.txt'])",
            "subprocess.check_call(['touch', HOME + '/data.txt'])",
            "subprocess.check_call(['touch', HOME + '/new.txt'])",
            "assert ctypes.CDLL(None).unlink(os.fsencode(HOME + '/data.txt')) == 0",
            "sqlite3.connect(':memory:').execute('ATTACH ? AS new', [HOME + '/new.db'])",
            "subprocess.check_call([sys.executable, '-I', '-c', f'open({HOME!r} + \"/a\", \"w\")'])",
        ]:
            with self.subTest(code):
                self.write("data.txt", "keep\n")
                self.assertIn("1 test: 0 reliable.", self.report_on(code, exit_code=2))

    def test_writing_just_beside_the_original(self):
        code = "assert os.system('echo gone > $SHOP_HOME/../beside.txt') == 0"
        self.assertEqual(self.report_on(code), CAUGHT)
        self.assertEqual((self.outside / "beside.txt").read_text(), "gone\n")

    def test_changing_the_copy(self):
        command = 'echo gone > data.txt && mv data.txt "$TMPDIR"'
        code = f"assert open('data.txt').read() == 'keep\\n' and os.system({command!r}) == 0"
        self.assertEqual(self.report_on(code), CAUGHT)


unittest.main()
