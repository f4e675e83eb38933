#!/bin/sh
# Tests the built program, $PROGRAM. It runs in an empty folder.
set -eu

mkdir client
printf 'def double(n):\n    return n * 2\n' > client/sample.py
cat > client/test_sample.py <<'END'
import unittest
from sample import double

class Double(unittest.TestCase):
    def test_two(self): self.assertEqual(double(2), 4)
    @unittest.skip("later")
    def test_later(self): pass

def test_wrong(): assert double(2) == 5, "not five"
END
"$PROGRAM" client > out
diff - out <<'END'
Double.test_later: skipped, reaches 0
Double.test_two: passed, reaches 3
test_wrong: failed("AssertionError: not five"), reaches 0
END
