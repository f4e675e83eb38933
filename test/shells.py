#!/usr/bin/env python3
"""A test that starts a shell, or a script that isn't Python, reaches the whole project."""
import itertools
import os
import shutil
import sys
import unittest

sys.dont_write_bytecode = True
from harness import Case

SHOP = "def fee():\n    return 499\n\n\ndef unused():\n    return 7\n"
UNUSED = "  shop.py: unused (0 of 1 caught)\n      6  return «7 → 8»\n\n1 test: 1 reliable.\n"

# Each is in bin/, which is on the PATH.
SCRIPTS = {
    "tool": "#!/bin/sh",
    "tool.py": "#! /usr/bin/env sh",
    "isolated": f"#!{sys.executable} -I",
    "plain": f"#!{sys.executable}",
    "plain.sh": "#!/usr/bin/env python3",
    "split": "#!/usr/bin/env -S python3 -u",
}

# Whether a test that starts each command reaches everything.
COMMANDS = [
    (["sh", "-c", ":"], True),
    (["/bin/bash", "bin/tool"], True),
    (["linked_shell", "bin/tool"], True),
    (["tool"], True),
    (["./bin/tool.py"], True),
    (["isolated"], True),
    (["plain"], False),
    (["bin/plain.sh"], False),
    (["split"], False),
    ([sys.executable, "bin/tool"], False),
    (["cat", "bin/tool"], False),
    (["echo", "sh"], False),
]
if shutil.which("perl"):
    COMMANDS += [(["perl", "-w", "empty"], True), (["perl", "-v"], False)]

# Each way is tried with each command.
WAYS = [
    "subprocess.check_call(command)",
    "subprocess.check_call([Path(command[0]), *map(os.fsencode, command[1:])], close_fds=False)",
    "subprocess.check_call(['other', *command[1:]], executable=command[0])",
    "os.chdir('/'); subprocess.check_call(command, cwd=top, env={**os.environ, 'PATH': path})",
    "assert os.spawnvp(os.P_WAIT, command[0], command) == 0",
    "assert os.waitpid(os.posix_spawnp(command[0], command, os.environ), 0)[1] == 0",
    "in_child(f'import os; os.execvp({command[0]!r}, {command})')",
]

# These always start a shell.
SHELLS = [
    "os.system('true')",
    "os.popen('true').read()",
    "subprocess.getoutput('true')",
    "subprocess.call('true', shell=True, executable='bash')",
    "__import__('ctypes').CDLL(None).system(b'true')",
    "os.spawnve(os.P_WAIT, os.open('/bin/sh', os.O_RDONLY), ['other', '-c', ':'], os.environ)",
]

# A test that's run against the change says so, and one that doesn't reach it never sees it.
HELPERS = """
import os, subprocess, sys
from pathlib import Path
top = os.getcwd()
path = "bin:" + os.environ["PATH"]
os.environ["PATH"] = top + "/" + path

def in_child(code): subprocess.check_call([sys.executable, "-c", code])

def check(number, way, command):
    if Path("app.py").read_text() != "x = 1":
        Path(os.environ["MARKS"], str(number)).touch()
    exec(way, {**globals(), "command": command})
"""


class Shells(Case):
    def test_a_script_that_has_its_own_pythonpath(self):
        self.write("src/shop.py", """
            import sys
            def shipping(cents):
                if cents >= 5000:
                    return 0
                return 499
            if __name__ == "__main__":
                print(shipping(int(sys.argv[1])))
            """)
        self.write("run.sh", 'PYTHONPATH=src exec python3 -m shop "$@"\n')
        self.write("test_shop.py", r"""
            import shop, subprocess
            def test_smoke():
                shop.shipping(1)
                shop.shipping(9000)
            def test_command():
                for cents, want in [("4999", "499\n"), ("5000", "0\n")]:
                    assert subprocess.check_output(["sh", "run.sh", cents], text=True) == want
            """)
        self.assertEqual(
            self.report(exit_code=0), "2 tests: 2 reliable.\n7 changes: 7 caught, 0 unnoticed.\n"
        )

    def test_a_shell_reaches_even_what_it_does_not_run(self):
        self.write("shop.py", SHOP)
        self.write("run.sh", "PYTHONPATH=. exec python3 -c 'import shop; print(shop.fee())'\n")
        self.write("test_shop.py", r"""
            import subprocess
            def test_command():
                assert subprocess.check_output("sh run.sh", shell=True) == b"499\n"
            """)
        self.assertEqual(
            self.report(exit_code=1),
            "Unnoticed: every reliable test that reaches the line passed\n"
            f"{UNUSED}2 changes: 1 caught, 1 unnoticed.\n",
        )

    def test_a_watched_python_or_another_program_does_not(self):
        self.write("shop.py", SHOP)
        self.write("test_shop.py", r"""
            import subprocess, sys
            def test_command():
                subprocess.check_output(["ls"])
                command = [sys.executable, "-c", "import shop; print(shop.fee())"]
                assert subprocess.check_output(command) == b"499\n"
            """)
        self.assertEqual(
            self.report(exit_code=1),
            "Never tried: no reliable test reaches the line\n"
            f"{UNUSED}2 changes: 1 caught, 0 unnoticed, 1 reached by no reliable test.\n",
        )

    def test_each_way_to_start_each_kind_of_program(self):
        self.write("app.py", "x = 1")
        self.write("empty", "")
        for name, first_line in SCRIPTS.items():
            self.write(f"bin/{name}", first_line + "\n")
            (self.project / "bin" / name).chmod(0o755)
        (self.outside / "linked_shell").symlink_to("/bin/sh")
        marks = self.outside / "marks"
        marks.mkdir()

        cases = [(way, *command) for way, command in itertools.product(WAYS, COMMANDS)]
        cases += [(way, [], True) for way in SHELLS]
        self.write("test_app.py", HELPERS + "".join(
            f"def test_{number}(): check({number}, {way!r}, {command})\n"
            for number, (way, command, _) in enumerate(cases)
        ))
        path = f"{self.outside}:{os.environ['PATH']}"
        report = self.report(exit_code=1, MARKS=str(marks), PATH=path)
        self.assertIn(f"{len(cases)} tests: {len(cases)} reliable", report)
        wrong = [case for at, case in enumerate(cases) if (marks / str(at)).exists() != case[2]]
        self.assertEqual(wrong, [])


unittest.main()
