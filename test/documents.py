#!/usr/bin/env python3
"""With --keep, editing a document costs no results."""
import re
import shutil
import sys
import unittest

sys.dont_write_bytecode = True
from harness import Case

SHOP = "def fee():\n    return 499\n\n\ndef is_free(cents):\n    return cents >= {}\n"
FREE = "import shop\n\n\ndef test_free():\n    assert shop.is_free({})\n"
FEE = """
    import shop
    def test_fee(): assert shop.fee() == 499
    def test_old_fee(): assert shop.fee() == 399, "out of date"
    """
UNNOTICED = """\
Unnoticed: every reliable test that reaches the line passed
  shop.py: is_free (2 of 4 caught)
      6  return cents «>= → >» {0}
      6  return cents >= «{0} → {1}»

"""
REST = """\
Set aside: these tests didn't pass on the unchanged code
  test_fee.py: test_old_fee: AssertionError: out of date

Kept from earlier: {}.
3 tests: 2 reliable.
5 changes: {}.
"""


class Documents(Case):
    def keep(self, *, exit_code):
        return self.report("--keep", str(self.outside / "kept"), exit_code=exit_code)

    def assert_shop(self, kept, untested_edge=None, named=None):
        if untested_edge:
            expected = UNNOTICED.format(untested_edge, untested_edge + 1)
            expected += REST.format(kept, "3 caught, 2 unnoticed")
        else:
            expected = REST.format(kept, "5 caught, 0 unnoticed")
        self.assertEqual(self.keep(exit_code=1 if untested_edge else 0), expected)
        said = re.sub(r"break-it: (checking test|trying change) \d+ of \d+\n", "", self.errors)
        message = f"break-it: forgot all the kept results, since {named} differs\n"
        self.assertEqual(said, message if named else "")

    def test_a_session_of_pairing(self):
        self.write("shop.py", SHOP.format(5000))
        self.write("test_fee.py", FEE)
        self.write("test_free.py", FREE.format(9000))
        self.write("README.md", "# Shop\n")
        self.assert_shop("0 tests", 5000)

        self.write("README.md", "# Shop\n\nDelivery is free from 50.00.\n")
        self.assert_shop("3 tests", 5000)

        self.write("docs/guide/fees.rst", "Fees\n====\n")
        self.write(".test_free.py.swp", "b0VIM\n")
        self.write("shop.py~", "def fee():\n    return 399\n")
        self.assert_shop("3 tests", 5000)

        self.write("README.md", "# Shop\n\nThe edge is tested now.\n")
        self.write("test_free.py", FREE.format(5000))
        self.assert_shop("1 test")

        self.project = self.project.rename(self.outside / "moved")
        shutil.rmtree(self.project / "docs")
        for name in ["README.md", ".test_free.py.swp", "shop.py~"]:
            (self.project / name).unlink()
        self.assert_shop("3 tests")

        self.write("CHANGES.md", "Nothing yet.\n")
        self.write("notes.txt", "Ask about refunds.\n")
        self.assert_shop("0 tests", named="notes.txt")

        self.write("CHANGES.md", "Delivery is free from 40.00.\n")
        self.write("shop.py", SHOP.format(4000))
        self.assert_shop("0 tests", 4000, named="shop.py")

        self.write("CHANGES.md", "Refunds are next.\n")
        self.write("CHANGES.md.py", "# A note.\n")
        self.assert_shop("0 tests", 4000, named="CHANGES.md.py")

    def test_nothing_is_run_again(self):
        log = self.outside / "log"
        logs = f"import app, os\nwith open('{log}', 'a') as log: print(__name__, file=log)\n"
        self.write("app.py", "x = 1")
        self.write("test_app.py", logs + "def test_x(): assert app.x == 1\n")
        self.write("test_shell.py", logs + "def test_shell(): os.system('true')\n")
        self.write("test_unloaded.py", logs + "import absent\n")
        self.write(".gitignore", "*.swp\n*~\n")
        self.write("README.md", "See NOTES.md.\n")
        first, runs = self.keep(exit_code=0), log.read_text()

        for name in ["README.md", "NOTES.md", ".test_app.py.swp", "app.py~", "docs/a.rst"]:
            self.write(name, "Edited.\n")
        self.assertEqual(self.keep(exit_code=0), first.replace("earlier: 0", "earlier: 2"))
        self.assertEqual(log.read_text(), runs)

    def test_a_link_to_a_document_only_differs_once_it_leads_nowhere(self):
        self.write("app.py", "x = 1")
        self.write("test_app.py", "import app\ndef test_x(): assert app.x == 1")
        self.write("README.md", "")
        (self.project / "index").symlink_to("README.md")
        self.keep(exit_code=0)
        self.write("README.md", "Edited.")
        self.assertIn("earlier: 1 test.", self.keep(exit_code=0))
        (self.project / "README.md").unlink()
        self.assertIn("earlier: 0 tests.", self.keep(exit_code=0))
        self.assertIn("since index differs", self.errors)


unittest.main()
