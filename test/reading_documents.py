#!/usr/bin/env python3
"""With --keep, a test that used a document is forgotten when that's edited, and no other is."""
import base64
import os
import shutil
import sys
import unittest

sys.dont_write_bytecode = True
from harness import Case

os.environ.pop("PYTHONHASHSEED", None)

# Each is the body of a test, which catches the change only while docs/limit.md says 1.
PATH = "'docs/limit.md'"
READ = f"assert app.x <= int(open({PATH}).read())"
WAYS_TO_READ = {
    "open": READ,
    "pathlib": f"assert app.x <= int(Path(__file__).parent.joinpath({PATH}).read_text())",
    "bytes, from another folder": "os.chdir('docs'); assert app.x <= int(open(b'limit.md').read())",
    "a link": "assert app.x <= int(open('limit').read())",
    "the original": f"assert app.x <= int(Path(os.environ['CLIENT'], {PATH}).read_text())",
    "under another name": f"os.rename({PATH}, 'a'); assert app.x <= int(open('a').read())",
    "only with the change": f"app.x == 1 or exec({READ!r})",
    "another Python": f"subprocess.check_call([sys.executable, '-c', {'import app; ' + READ!r}])",
    "another program": "subprocess.check_call(['grep', f'[{app.x}-9]', 'limit.md'], cwd='docs')",
    "a shell": "assert os.system(f'grep \"[{app.x}-9]\" docs/*.md') == 0",
}

# Each is true while docs/strict.md exists.
WAYS_TO_LOOK = [
    "os.path.exists('docs/strict.md')",
    "Path('docs/strict.md').is_file()",
    "os.access('docs/strict.md', os.R_OK)",
    "os.path.lexists('docs/strict.md')",
    "'strict.md' in os.listdir('docs')",
    "list(Path().rglob('s*.md'))",
]

# What the program wrote before it knew of documents, for the project in the test that uses this.
OLD_FILE = """
    YnJlYWstaXQgcmVzdWx0cwpiNtIjEOr3Xx5Rx8lOv5w/tEgxZFJq8faEJ4Ugw+KAxYMOE+2COK+GuzJHdQCU4JqBzFnwABkA
    EGAbAIeTAwDggavtbEZhcHAucHmCfFMPhsKp/Vggj/Q23vFFEoVZmhsa1wgASTuNyv3ikS4aODRWMwVOTCYAAElkb2NzL2Eu
    bWSCfFMPhsKp/Vgg6IMEuM7+lQYtaJqwWfqef/qcbzVbet343cQZu0jUpWkAAElsaW1pdC5yc3SCfFMPhsKp/Vgga4ayc/80
    /OGda4BO/1o/V0etpOqiLx1JwB5S3beHW0sAAE10ZXN0X2FwYXJ0LnB5gnxTD4bCqf1YINdyeM5F2ngo/XsOAbrHFkdbe9Kk
    qP1ecTlq4B7/oiOaAAFLdGVzdF9hcHAucHmCfFMPhsKp/VggGaIXB0fImxYc1n8FOeE1PMKPv+IMTT0hv7MyBGHBIuIAAURk
    b2NzgnxTD4bAs2wAgxyT08pQ5WaCujmxyUIBAk10ZXN0X2FwYXJ0LnB5AIK6ObHJQQFGYXBwLnB5AYK6ObHJQgECS3Rlc3Rf
    YXBwLnB5AmSC3zCp/Up0ZXN0X2FwYXJ0TXRlc3RfYXBhcnQucHmFhRzXKXtEzmH8ukIAAWAatycDwKXmgnd+H9phTXRlc3Rf
    YXBhcnQucHkAgt8wqf1GdGVzdF94S3Rlc3RfYXBwLnB5hYUc1yl7RM5h/LpCAgFignhMscmD5BMkH/RhQTIFBEZhcHAucHnB
    GC9PQXNzZXJ0aW9uRXJyb3I6Gi78AsCl5oJ3fh/aYUt0ZXN0X2FwcC5weQBkS3Rlc3RfYXBwLnB5gwiBapf8usCl5mFGdGVz
    dF94gnd+H9phS3Rlc3RfYXBwLnB5AE10ZXN0X2FwYXJ0LnB5gwiBapf8usCl5mFKdGVzdF9hcGFydIJ3fh/aYU10ZXN0X2Fw
    YXJ0LnB5AA==
    """


class ReadingDocuments(Case):
    def keep(self, *options, exit_code, **variables):
        kept = str(self.outside / "kept")
        return self.report("--keep", kept, *options, exit_code=exit_code, **variables)

    def write_app_and_test(self, body):
        self.write("app.py", "x = 1")
        self.write("test_apart.py", "import app\ndef test_apart(): pass")
        imports = "import app, os, subprocess, sys\nfrom pathlib import Path\n"
        self.write("test_app.py", f"{imports}def test_x():\n    {body}")

    def assert_kept(self, count, *, exit_code):
        report = self.keep(exit_code=exit_code, CLIENT=str(self.project))
        self.assertRegex(report, f"Kept from earlier: {count} tests?.\n2 tests: 2 reliable.")
        self.assertNotIn("forgot", self.errors)

    def test_each_way_of_reading_a_document(self):
        (self.project / "limit").symlink_to("docs/limit.md")
        for way, body in WAYS_TO_READ.items():
            with self.subTest(way):
                self.write_app_and_test(body)
                self.write("docs/limit.md", "1")
                self.keep(exit_code=0, CLIENT=str(self.project))
                self.write("docs/other.rst", way)
                self.assert_kept(2, exit_code=0)
                self.write("docs/limit.md", "2")
                self.assert_kept(1, exit_code=1)

    def test_each_way_of_looking_for_a_document(self):
        self.write("docs/other.md", "")
        for way in WAYS_TO_LOOK:
            with self.subTest(way):
                self.write_app_and_test(f"assert app.x == 1 or not ({way})")
                self.keep(exit_code=1)
                self.write("docs/strict.md", "")
                self.assert_kept(1, exit_code=0)
                (self.project / "docs/strict.md").unlink()
                self.assert_kept(1, exit_code=1)

    def test_a_readme_that_is_run_as_a_doctest(self):
        self.write_app_and_test("pass")
        suite = "doctest.DocFileSuite('README.md', module_relative=False)"
        self.write("test_app.py", f"import doctest\ndef load_tests(*_): return {suite}")
        self.write("README.md", ">>> import app; app.x\n0\n")
        self.assertIn("2 tests: 1 reliable.", self.keep(exit_code=1))
        self.write("README.md", ">>> import app; app.x\n1\n")
        self.assert_kept(1, exit_code=0)

    def test_a_test_file_that_is_a_link_to_a_document(self):
        self.write_app_and_test("assert app.x == 1")
        (self.project / "test_app.py").rename(self.project / "test_app.py~")
        (self.project / "test_app.py").symlink_to("test_app.py~")
        self.keep(exit_code=0)
        self.write("test_app.py~", "import app\ndef test_renamed(): pass")
        self.assert_kept(1, exit_code=1)

    def test_a_file_from_before_documents_were_watched(self):
        self.write("app.py", "x = 1")
        reads = 'def test_x(): assert app.x <= int(open("limit.rst").read())'
        self.write("test_app.py", f"import app\n{reads}")
        self.write("test_apart.py", "import app\ndef test_apart(): pass")
        self.write("limit.rst", "1")
        self.write("docs/a.md", "Old.")

        def assert_carries_on(count, exit_code):
            (self.outside / "kept").write_bytes(base64.b64decode(OLD_FILE))
            self.assert_kept(count, exit_code=exit_code)

        assert_carries_on(2, exit_code=0)
        shutil.rmtree(self.project / "docs")
        self.write("README.md", "New.")
        assert_carries_on(2, exit_code=0)
        self.write("limit.rst", "2")
        assert_carries_on(0, exit_code=1)

    def test_watching_does_not_upset_a_test(self):
        self.write_app_and_test("assert app.x == 1")
        self.write("test_apart.py", """
            import os, pickle, pkgutil
            from unittest import mock
            class Accessor: stat = os.stat
            def test_apart():
                assert Accessor().stat(path=".") == pickle.loads(pickle.dumps(os.stat))(".")
                assert os.stat in os.supports_dir_fd and not os.path.exists("a\\0.md")
                assert os.stat(os.open(".", os.O_RDONLY)) and list(pkgutil.iter_modules(["."]))
                with mock.patch("os.stat", autospec=True, side_effect=OSError):
                    assert not os.path.exists("app.py")
                os.mkdir("gone"), os.chdir("gone"), os.rmdir("../gone")
                assert not os.path.exists("a.md") and os.listdir() == []
            """)
        self.assert_kept(0, exit_code=0)
        self.write(".app.py.swp", "")
        self.assert_kept(2, exit_code=0)


unittest.main()
