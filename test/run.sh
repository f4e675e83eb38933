#!/bin/sh
# Tests the built program, $PROGRAM. It runs in an empty folder.
set -eu

mkdir client
printf 'def double(n):\n    return 2 * n\n' > client/sample.py
cat > client/test_sample.py <<'END'
import unittest
from sample import double

class Double(unittest.TestCase):
    def test_two(self): self.assertEqual(double(1), 2)
    @unittest.skip("later")
    def test_later(self): pass

def test_wrong(): assert double(2) == 5, "not five"
END
"$PROGRAM" client > out
diff - out <<'END'
line 2: caught(1)
line 2: caught(1)
line 2: unnoticed
END
