#!/usr/bin/env python3
"""Python accepts every change, even in awkward code. One that it didn't would count as caught."""
import sys
import unittest

sys.dont_write_bytecode = True
from harness import Case

AWKWARD = r'''# coding: latin-1
async def awkward(a, /, *rest, b=-1, **named) -> "é < b":
    not a
    x = [c async for c in a if c not in b if(c)is not(b)]
    for c in a in b: continue
    while line := a(*rest, **named): break
    x = lambda *c: a+-b*c**a%b
    x = f"{a!r:>{b}} {{ < }}" 'a' \
        if a<b else """
    < 1
    """
    if(a):
        raise b from None
    await a.b(
        x,  # a < b
    )[x]()
    match a:
        case [0, *c] | {1: c, 2: _} if not c: pass
        case -1+2j: return(yield_)
        case *c, d: return c, \
            d
'''


class Syntax(Case):
    def test_every_change_compiles(self):
        (self.project / "app.py").write_bytes(AWKWARD.replace("\n", "\r\n").encode("latin-1"))
        # With the trace off, this test counts as reaching all of app.py.
        self.write("test_app.py", "import app, sys\ndef test_imports(): sys.settrace(None)")
        self.assertIn("19 changes: 0 caught, 19 unnoticed.", self.report(exit_code=1))


unittest.main()
