#!/usr/bin/env python3
"""All runs share one hash seed, so a test's name means the same test in each."""
import os
import subprocess
import sys
import unittest

sys.dont_write_bytecode = True
from harness import Case

os.environ.pop("PYTHONHASHSEED", None)


class Seeds(Case):
    def test_tests_that_are_numbered_from_a_set(self):
        want = {"north": 1, "south": 2, "east": 3, "west": 4}
        functions = (f"def {zone}():\n    return {rate}\n" for zone, rate in want.items())
        self.write("rates.py", "".join(functions))
        self.write("test_rates.py", f"""
            import rates
            WANT = {want}
            for n, zone in enumerate(set(WANT)):
                def check(zone=zone):
                    assert getattr(rates, zone)() == WANT[zone]
                globals()[f"test_{{n}}"] = check
            """)
        self.assertEqual(
            self.report(exit_code=0), "4 tests: 4 reliable.\n4 changes: 4 caught, 0 unnoticed.\n"
        )

    def test_every_kind_of_run_hashes_as_python_does_with_the_seed(self):
        """Listing, timing, tracing, each trial and their children all add to the log."""
        log = self.outside / "log"
        self.write("app.py", "x = 1")
        self.write("test_app.py", f"""
            import app, subprocess, sys
            with open("{log}", "a") as file:
                print(hash("a"), file=file, flush=True)
                subprocess.check_call([sys.executable, "-c", "print(hash('a'))"], stdout=file)
            def test_x(): assert app.x == 1
            """)
        seeds = {None: "0", "": "0", "random": "0", "1.5": "0", "-1": "0", "4294967296": "0"}
        seeds.update({"0": "0", "42": "42", "007": "7", "4294967295": "4294967295"})
        for given, seed in seeds.items():
            with self.subTest(given):
                log.write_text("")
                self.report(exit_code=0, **({} if given is None else {"PYTHONHASHSEED": given}))
                command = [sys.executable, "-c", "print(hash('a'))"]
                own = subprocess.check_output(command, env={**os.environ, "PYTHONHASHSEED": seed})
                self.assertEqual(log.read_bytes(), own * 14)


unittest.main()
