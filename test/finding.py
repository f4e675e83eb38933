#!/usr/bin/env python3
"""Every test is either run or mentioned, and none counts as reliable unless its body runs."""
import itertools
import sys
import unittest

sys.dont_write_bytecode = True
from harness import Case

ANSWER = "def answer():\n    return 42\n"


class Finding(Case):
    def assert_one_test_catches_it(self):
        self.write("app.py", ANSWER)
        self.assertEqual(
            self.report(exit_code=0), "1 test: 1 reliable.\n1 change: 1 caught, 0 unnoticed.\n"
        )

    def test_an_imported_function(self):
        self.write("tests/base.py", "import app\ndef test_shared(): assert app.answer() == 42")
        self.write("tests/test_app.py", "from base import test_shared")
        self.assert_one_test_catches_it()

    def test_an_imported_class(self):
        self.write("tests/base.py", """
            import app
            class TestShared:
                test_data = 42
                def test_value(self): assert app.answer() == self.test_data
            """)
        self.write("tests/test_app.py", """
            from base import TestShared
            from unittest import TestLoader
            """)
        self.assert_one_test_catches_it()

    def test_a_function_behind_an_imported_decorator(self):
        self.write("tests/tools.py", "def logged(test): return lambda: test()")
        self.write("tests/test_app.py", """
            import app, tools
            @tools.logged
            def test_value(): assert app.answer() == 42
            """)
        self.assert_one_test_catches_it()

    def test_a_partial_function(self):
        self.write("test_app.py", """
            import app, functools, unittest.mock
            def check(expected): assert app.answer() == expected
            test_value = functools.partial(check, 42)
            test_client = unittest.mock.Mock()
            """)
        self.assert_one_test_catches_it()

    def test_what_says_that_it_is_no_test_is_left_out(self):
        self.write("test_app.py", """
            import app
            def test_value(): assert app.answer() == 42
            def test_helper(): pass
            test_helper.__test__ = False
            class TestServer:
                __test__ = False
                def test_connection(self): pass
            """)
        self.assert_one_test_catches_it()

    def test_a_test_whose_body_never_runs_is_set_aside(self):
        self.write("app.py", "x = 1")
        self.write("test_app.py", """
            import app, unittest, unittest.mock
            def test_yields():
                yield
                assert False
            async def test_yields_later(): yield
            @unittest.mock.patch("os.getcwd")
            def test_patched(_): yield
            class TestPlain:
                def test_yields(self): yield
            class Case(unittest.TestCase):
                def test_yields(self): yield
                async def test_not_awaited(self): assert False
            class AsyncCase(unittest.IsolatedAsyncioTestCase):
                def test_yields(self): yield
                async def test_yields_later(self): yield
            """)
        report = self.report(exit_code=2)
        self.assertEqual(report.count("it has a yield, so its body never runs"), 7, report)
        self.assertIn("Case.test_not_awaited: NeverRan: nothing awaits it", report)
        self.assertIn("8 tests: 0 reliable.\n1 change: 0 caught, 0 unnoticed", report)

    def test_a_generator_that_a_decorator_runs(self):
        self.write("test_app.py", """
            import app, functools
            def driven(test): return functools.wraps(test)(lambda: list(test()))
            @driven
            def test_value():
                yield
                assert app.answer() == 42
            """)
        self.assert_one_test_catches_it()

    def test_a_coroutine_that_its_class_awaits(self):
        self.write("test_app.py", """
            import app, unittest
            class Later(unittest.IsolatedAsyncioTestCase):
                async def test_value(self): self.assertEqual(app.answer(), 42)
            """)
        self.assert_one_test_catches_it()

    def test_a_skipped_test_is_set_aside_whatever_it_is_called(self):
        self.write("app.py", "x = 1")
        self.write("test_app.py", """
            import app, unittest
            @unittest.skip("not yet")
            class Letters(unittest.TestCase):
                def test_case(self): assert app.x == 1
            """)
        self.assertIn("1 test: 0 reliable.", self.report(exit_code=2))

    def test_no_way_of_not_running_counts_as_a_pass(self):
        ways = [
            "def setUp(self): self.skipTest('')",
            "@classmethod\n  def setUpClass(cls): raise unittest.SkipTest",
            "__unittest_skip__ = True",
            "def run(self, result): pass",
            "def __call__(self, result): pass",
            "def run(self, result): result.startTest(self); result.stopTest(self)",
        ]
        members = ["pass", "test_case = None", "params = {}", "_message = ''"]
        cases = list(itertools.product(ways, members))
        self.write("app.py", "x = 1")
        self.write("test_app.py", "import app, unittest\n" + "".join(
            f"class C{at}(unittest.TestCase):\n  {way}\n  {member}\n  def test_it(self): pass\n"
            for at, (way, member) in enumerate(cases)
        ))
        report = self.report(exit_code=2)
        self.assertEqual(report.count("it's skipped"), len(cases), report)

    def test_a_test_file_that_is_a_link(self):
        self.write("shared/checks.py", "import app\ndef test_value(): assert app.answer() == 42")
        (self.project / "test_app.py").symlink_to("shared/checks.py")
        self.assert_one_test_catches_it()

    def test_a_plain_test_is_set_up_and_torn_down(self):
        self.write("test_app.py", """
            import app
            class TestAnswer:
                def setup_method(self): self.seen = []
                def test_value(self): self.seen.append(app.answer())
                def teardown_method(self): assert self.seen == [42]
            """)
        self.assert_one_test_catches_it()

    def test_a_class_in_a_class(self):
        self.write("test_app.py", """
            import app
            class TestApp:
                class TestAnswer:
                    def test_value(self): assert app.answer() == 42
            TestApp.TestAnswer.TestOuter = TestApp
            """)
        self.assert_one_test_catches_it()

    def test_each_setup_and_teardown_runs_in_order_and_can_catch_a_change(self):
        """Every step checks a constant of its own, and that the step before it has run."""
        steps = [
            "setup_module(module)", "setup_function(function)", "test_function()",
            "teardown_function()", "teardown_module()",
        ]
        class_steps = [
            "setUpModule()", "setup_class(cls)", "setup_method(self, method)", "test_method(self)",
            "teardown_method(self)", "teardown_class(cls)", "tearDownModule()",
        ]
        constants = ""
        for file, heads in ("test_functions", steps), ("test_classes", class_steps):
            outside, inside = "import app\ndone = []\n", "class TestIt:\n  pass\n"
            for at, head in enumerate(heads):
                constants += f"{file}_{at} = {at}\n"
                step = f"def {head}: assert len(done) == app.{file}_{at}; done.append(1)\n"
                if "(self" in head or "(cls" in head:
                    inside += "  @classmethod\n" * head.startswith("setup_class") + "  " + step
                else:
                    outside += step
            self.write(f"{file}.py", outside + inside)
        self.write("app.py", constants)
        self.assertIn("2 tests: 2 reliable.\n12 changes: 12 caught", self.report(exit_code=0))

    def test_a_teardown_runs_after_a_failure(self):
        log = self.outside / "log"
        self.write("app.py", "x = 1")
        self.write("test_app.py", f"""
            def test_fails(): raise KeyError("first")
            def teardown_function(): open("{log}", "w").close()
            """)
        self.assertIn("test_fails: KeyError: 'first'", self.report(exit_code=2))
        self.assertTrue(log.exists())

    def test_a_name_that_has_the_path_of_the_copy(self):
        self.write("test_app.py", """
            import app
            def check(): assert app.answer() == 42
            globals()[f"test_{__file__}"] = check
            """)
        self.assert_one_test_catches_it()

    def test_a_name_that_has_a_nul(self):
        self.write("test_app.py", r"""
            import app
            def check(): assert app.answer() == 42
            globals()["test_\0"] = check
            """)
        self.assert_one_test_catches_it()

    def test_any_name_leads_to_its_own_test(self):
        """The names come in pairs that are easy to confuse, and each test has its own constant."""
        names = [
            r"'\0'", r"r'\x00'", r"'\udc80'", r"'\udc81'", r"'\ud800'", r"'\ufffd'", r"'\n'",
            "'a' * 200_000", "'a' * 200_000 + 'b'", "__file__", "'./test_app.py'",
            "os.getcwd()", "tempfile.gettempdir()", "'é --x=y'",
        ]
        self.write("app.py", "".join(f"x{at} = 0\n" for at in range(len(names))))
        self.write("test_app.py", "import app, os, tempfile\n" + "".join(
            f"globals()['test_' + {name}] = lambda: 1 / (app.x{at} == 0)\n"
            for at, name in enumerate(names)
        ))
        self.assertIn("14 tests: 14 reliable.\n14 changes: 14 caught", self.report(exit_code=0))

    def test_patterns_may_overlap(self):
        self.write("shop.py", "def fee():\n    return 499\n")
        self.write("checks/a.py", "import shop\ndef test_smoke(): shop.fee()")
        self.write("checks/b.py", "import shop\ndef test_fee(): assert shop.fee() == 499")
        options = "--only shop.py --only s*.py --tests checks/ --tests checks/b.py".split()
        self.assertEqual(
            self.report(*options, exit_code=0),
            "2 tests: 2 reliable.\n1 change: 1 caught, 0 unnoticed.\n",
        )


unittest.main()
