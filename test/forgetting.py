#!/usr/bin/env python3
"""With --keep, an edit to the tests forgets those that it may affect, and keeps the rest."""
import re
import shutil
import sys
import unittest

sys.dont_write_bytecode = True
from harness import Case

SHOP = "def fee():\n    return 499\n\n\ndef is_free(cents):\n    return cents >= 5000\n"
BASE = "import tax\n\n\ndef check(got, wanted):\n    assert got == wanted\n\n\n"
BASE += "def test_rate():\n    assert tax.rate() == 20\n"
FEE = "  shop.py: fee (0 of 1 caught)\n      2  return «499 → 500»\n"
IS_FREE = """\
  shop.py: is_free (2 of 4 caught)
      6  return cents «>= → >» 5000
      6  return cents >= «5000 → 5001»
"""

# Each is the body of a test, which catches the change only if test_limit.py sets LIMIT to 1.
CHECK = "import app, test_limit; assert app.x <= test_limit.LIMIT"
WAYS_TO_LOAD = {
    "an import": CHECK,
    "runpy": "assert app.x <= runpy.run_path('test_limit.py')['LIMIT']",
    "a link": "import limit; assert app.x <= limit.LIMIT",
    "only with the change": f"app.x == 1 or exec({CHECK!r})",
    "with the trace off": f"sys.settrace(None); {CHECK}",
    "another Python": f"subprocess.check_call([sys.executable, '-c', {CHECK!r}])",
    "an unwatched Python": f"subprocess.check_call([sys.executable, '-E', '-c', {CHECK!r}])",
    "a shell": "assert os.system(f'grep -q \"= [{app.x}-9]\" test_limit.py') == 0",
    "a shell, with the change": "assert app.x == 1 or os.system('grep -q 2 test_limit.py') == 0",
}


def expected(unnoticed, kept, tests, changes):
    heading = "Unnoticed: every reliable test that reaches the line passed\n"
    section = f"{heading}{unnoticed}\n" if unnoticed else ""
    totals = f"{tests} tests: {tests} reliable.\n{changes}.\n"
    return f"{section}Kept from earlier: {kept} tests.\n{totals}"


class Forgetting(Case):
    def keep(self, *options, exit_code):
        return self.report("--keep", str(self.outside / "kept"), *options, exit_code=exit_code)

    def assert_as_if_fresh(self, *options, kept, exit_code):
        report = self.keep(*options, exit_code=exit_code)
        self.assertIn(f"Kept from earlier: {kept} test", report)
        self.assertNotIn("forgot all", self.errors)
        fresh = self.report(*options, exit_code=exit_code)
        self.assertEqual(re.sub("Kept from.*\n", "", report), fresh)

    def test_a_session_of_pairing(self):
        self.write("shop.py", SHOP)
        self.write("tax.py", "def rate():\n    return 20\n")
        self.write("edge.txt", "5000\n")
        self.write("test_base.py", BASE)
        self.write("test_fee.py", """
            import shop
            from test_base import check
            def test_fee(): check(shop.fee(), 499)
            """)
        self.write("test_free.py", "import shop\ndef test_free(): assert shop.is_free(9000)")
        self.assertEqual(
            self.keep("--only", "shop.py", exit_code=1),
            expected(IS_FREE, 0, 3, "5 changes: 3 caught, 2 unnoticed"),
        )
        self.assertEqual(
            self.keep("-j", "2", "--time", "5m", exit_code=1),
            expected(IS_FREE, 3, 3, "6 changes: 4 caught, 2 unnoticed"),
        )

        self.write("test_edge.py", """
            import shop
            def test_edge():
                with open("edge.txt") as edge:
                    assert shop.is_free(int(edge.read()))
            """)
        report = self.keep(exit_code=0)
        self.assertEqual(report, expected("", 3, 4, "6 changes: 6 caught, 0 unnoticed"))
        self.assertEqual(self.keep("--memory", "2048", exit_code=2), "")
        self.assertIn("--memory", self.errors)

        self.write("test_base.py", BASE.replace("got == wanted", "got >= wanted"))
        report = self.keep(exit_code=1)
        self.assertEqual(report, expected(FEE, 2, 4, "6 changes: 5 caught, 1 unnoticed"))

        self.write("edge.txt", "6000\n")
        report = self.keep(exit_code=1)
        self.assertEqual(report, expected(FEE + IS_FREE, 0, 4, "6 changes: 3 caught, 3 unnoticed"))
        self.assertIn("edge.txt", self.errors)

    def test_a_test_stays_set_aside_until_a_test_file_is_edited(self):
        marker = self.outside / "marker"
        self.write("a.py", "x = 1")
        self.write("b.py", "y = 2")
        self.write("test_both.py", f"""
            import a, b, os
            def test_both(): assert (a.x, b.y) == (1, 2) and not os.path.exists("{marker}")
            """)
        self.write("test_neither.py", "def test_neither(): pass")
        self.assertIn("1 change: 1 caught", self.keep("--only", "a.py", exit_code=0))

        marker.touch()
        report = self.keep(exit_code=1)
        self.assertIn("test_both.py: test_both: AssertionError", report)
        self.assertTrue(
            report.endswith("2 changes: 0 caught, 0 unnoticed, 2 reached by no reliable test.\n")
        )
        marker.unlink()
        self.assertEqual(self.keep(exit_code=1), report)

        self.write("test_neither.py", "def test_neither(): return")
        report = self.keep(exit_code=0)
        self.assertEqual(report, expected("", 0, 2, "2 changes: 2 caught, 0 unnoticed"))

    def test_each_way_of_loading_a_test_file(self):
        self.write("app.py", "x = 1")
        self.write("test_apart.py", "import app\ndef test_apart(): pass")
        (self.project / "limit.py").symlink_to("test_limit.py")
        for way, body in WAYS_TO_LOAD.items():
            with self.subTest(way):
                self.write("test_limit.py", "LIMIT = 1")
                imports = "import app, os, runpy, subprocess, sys\n"
                self.write("test_app.py", f"{imports}def test_x():\n    {body}")
                self.keep(exit_code=0)
                self.write("test_limit.py", "LIMIT = 2")
                self.assertIn("earlier: 1 test.\n2 tests: 2 reliable.", self.keep(exit_code=1))

    def test_a_file_whose_tests_come_from_another_is_listed_again(self):
        self.write("app.py", "x = 1")
        self.write("test_base.py", "")
        self.write("test_app.py", "import app\nfrom test_base import *\ndef test_weak(): pass")
        self.keep(exit_code=1)
        self.write("test_base.py", "import app\ndef test_x(): assert app.x == 1")
        self.assert_as_if_fresh(kept=0, exit_code=0)

    def test_a_folder_of_tests_comes_and_goes(self):
        self.write("app.py", "x = 1")
        self.write("test_weak.py", "import app\ndef test_weak(): pass")
        self.keep(exit_code=1)
        self.write("more/test_x.py", "import app\ndef test_x(): assert app.x == 1")
        self.assert_as_if_fresh(kept=1, exit_code=0)
        shutil.rmtree(self.project / "more")
        self.assert_as_if_fresh(kept=1, exit_code=1)

    def test_a_linked_test_file_comes_to_lead_elsewhere(self):
        self.write("app.py", "x = 1")
        self.write("tests/one.py", "LIMIT = 1")
        self.write("tests/two.py", "LIMIT = 2")
        self.write("test_app.py", f"def test_x(): {CHECK}")
        link = self.project / "test_limit.py"
        link.symlink_to("tests/one.py")
        self.keep(exit_code=0)
        link.unlink()
        link.symlink_to("tests/two.py")
        self.assert_as_if_fresh(kept=0, exit_code=1)

    def test_a_folder_of_tests_becomes_a_package(self):
        self.write("app.py", "x = 1")
        self.write("a/test_x.py", "import app\ndef test_x(): assert app.x == 1")
        self.write("b/test_y.py", "def test_y(): pass")
        self.keep("--tests=a", "--tests=b", exit_code=0)
        self.write("a/__init__.py", "import app\napp.x = 1")
        self.assert_as_if_fresh("--tests=a", "--tests=b", kept=1, exit_code=1)


unittest.main()
