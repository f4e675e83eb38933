#!/usr/bin/env python3
"""A test that starts a shell, or a script that isn't Python, reaches the whole project."""
import sys
import unittest

sys.dont_write_bytecode = True
from harness import Case

SHOP = "def fee():\n    return 499\n\n\ndef unused():\n    return 7\n"
UNUSED = "  shop.py: unused (0 of 1 caught)\n      6  return «7 → 8»\n\n1 test: 1 reliable.\n"


class Shells(Case):
    def test_a_script_that_has_its_own_pythonpath(self):
        self.write("src/shop.py", """
            import sys
            def shipping(cents):
                if cents >= 5000:
                    return 0
                return 499
            if __name__ == "__main__":
                print(shipping(int(sys.argv[1])))
            """)
        self.write("run.sh", 'PYTHONPATH=src exec python3 -m shop "$@"\n')
        self.write("test_shop.py", r"""
            import shop, subprocess
            def test_smoke():
                shop.shipping(1)
                shop.shipping(9000)
            def test_command():
                for cents, want in [("4999", "499\n"), ("5000", "0\n")]:
                    assert subprocess.check_output(["sh", "run.sh", cents], text=True) == want
            """)
        self.assertEqual(
            self.report(exit_code=0), "2 tests: 2 reliable.\n7 changes: 7 caught, 0 unnoticed.\n"
        )

    def test_a_shell_reaches_even_what_it_does_not_run(self):
        self.write("shop.py", SHOP)
        self.write("run.sh", "PYTHONPATH=. exec python3 -c 'import shop; print(shop.fee())'\n")
        self.write("test_shop.py", r"""
            import subprocess
            def test_command():
                assert subprocess.check_output("sh run.sh", shell=True) == b"499\n"
            """)
        self.assertEqual(
            self.report(exit_code=1),
            "Unnoticed: every reliable test that reaches the line passed\n"
            f"{UNUSED}2 changes: 1 caught, 1 unnoticed.\n",
        )

    def test_a_watched_python_or_another_program_does_not(self):
        self.write("shop.py", SHOP)
        self.write("test_shop.py", r"""
            import subprocess, sys
            def test_command():
                subprocess.check_output(["ls"])
                command = [sys.executable, "-c", "import shop; print(shop.fee())"]
                assert subprocess.check_output(command) == b"499\n"
            """)
        self.assertEqual(
            self.report(exit_code=1),
            "Never tried: no reliable test reaches the line\n"
            f"{UNUSED}2 changes: 1 caught, 0 unnoticed, 1 reached by no reliable test.\n",
        )


unittest.main()
