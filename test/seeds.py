#!/usr/bin/env python3
"""All runs share one hash seed, so a test's name means the same test in each."""
import os
import sys
import unittest

sys.dont_write_bytecode = True
from harness import Case

os.environ.pop("PYTHONHASHSEED", None)


class Seeds(Case):
    def test_tests_that_are_numbered_from_a_set(self):
        want = {"north": 1, "south": 2, "east": 3, "west": 4}
        self.write("rates.py", "".join(f"def {zone}():\n    return {want[zone]}\n" for zone in want))
        self.write("test_rates.py", f"""
            import rates
            WANT = {want}
            for n, zone in enumerate(set(WANT)):
                def check(zone=zone):
                    assert getattr(rates, zone)() == WANT[zone]
                globals()[f"test_{{n}}"] = check
            """)
        self.assertEqual(
            self.report(exit_code=0), "4 tests: 4 reliable.\n4 changes: 4 caught, 0 unnoticed.\n"
        )


unittest.main()
