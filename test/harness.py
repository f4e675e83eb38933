"""Helpers for the scripts that run the built program, $PROGRAM, on small Python projects."""
import os
import subprocess
import tempfile
import textwrap
import unittest
from pathlib import Path


class Case(unittest.TestCase):
    """Gives each test a project, and checks afterward that it's untouched and no copy is left."""

    def setUp(self):
        self.outside = Path(tempfile.mkdtemp(dir=".")).resolve()
        self.project = self.outside / "client"
        self.temp = self.outside / "temp"
        self.project.mkdir()
        self.temp.mkdir()

    def write(self, path, text):
        file = self.project / path
        file.parent.mkdir(parents=True, exist_ok=True)
        file.write_text(textwrap.dedent(text).lstrip("\n"))

    def state(self):
        paths = [self.project, *self.project.rglob("*")]
        return {path: (path.lstat().st_ctime_ns, path.lstat().st_size) for path in paths}

    def start(self, *options, **variables):
        self.state_before = self.state()
        return subprocess.Popen(
            [os.environ["PROGRAM"], str(self.project), *options],
            env={**os.environ, "TMPDIR": str(self.temp), **variables},
            stdout=subprocess.PIPE,
            stderr=subprocess.PIPE,
            text=True,
        )

    def finish(self, process, exit_code):
        report, self.errors = process.communicate(timeout=120)
        self.assertEqual(process.returncode, exit_code, report + self.errors)
        self.assertEqual(self.state(), self.state_before)
        self.assertEqual(list(self.temp.iterdir()), [])
        return report

    def report(self, *options, exit_code, **variables):
        return self.finish(self.start(*options, **variables), exit_code)
