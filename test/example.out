Unnoticed: every reliable test that reaches the line passed
  shop.py: shipping (2 of 5 caught)
      5  if cents «>= → >» 5000:
      5  if cents >= «5000 → 5001»:
      7  return «499 → 500»

Never tried: no reliable test reaches the line
  shop.py: refund (0 of 3 caught)
     19  «return cents if is_damaged else cents // 2 → return None»
     19  return cents if is_damaged else cents «// → *» 2
     19  return cents if is_damaged else cents // «2 → 3»

Set aside: these tests didn't pass on the unchanged code
  tests/test_shop.py: ShopTest.test_refund: AssertionError: 500 != 400

4 tests: 3 reliable.
16 changes: 10 caught (1 by a run that had to be stopped), 3 unnoticed, 3 reached by no reliable test.
