# Notes

## Open questions about the spec

- **Which language is the client's code in?** The spec doesn't say. The command works on Python.
- **Is a run that loops forever a catch?** We say yes, since nobody would overlook a test that
  hangs, provided that the same test ends in time on the unchanged code.
- **What about a line that no reliable test reaches?** Read strictly, its changes are unnoticed,
  since "every" test has passed. But nothing was run, so they're listed apart, as never tried.

## Rules that must always hold

1. My client's files are never touched.
2. Each trial contains exactly one change.
3. A change is called unnoticed only after every reliable test that reaches its line has passed.
4. A test that fails on the unchanged code never gets credit for catching anything.
5. Only tests that reach the changed line are run against a change.
6. The command stops when its time is up, whatever the tests do, and leaves nothing running.
7. No change goes missing: each one that wasn't caught is in the report, once.
