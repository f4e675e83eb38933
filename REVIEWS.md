# Reviews

## 2027-01-09, at c994c57

Tried, on the built command with Python 3.11 unless another is named, and found sound:
- README doctests that are edited, added and removed; a FILE that's cut short, linked, inside the
  project or used by two commands at once; SIGINT, SIGQUIT and SIGKILL during a run.
- Shell commands that write to the original; file names with line breaks or bytes that aren't UTF-8;
  a loop of links; a change that nests folders without end.
- All 7,854 changes to eight of Python 3.13's own tests of syntax, each of which still compiled.
- 1,000 shell tests with 48,000 changes. Carrying on took 3.8 GB, and 14 s for `--time 10s`.

Real pytest isn't installed, so `--pytest` wasn't tried.

### Bugs, worst first

Where `shop.py` isn't given, it's `def fee(): return 499`, on two lines. The *smoke test* is a
`test_smoke.py` whose one test calls `shop.fee()` and checks nothing.

**1. With `--keep`, a test that lists a folder can keep stale results when a document is added.**
There are two ways to see it. The first has an empty `app/__init__.py`, an `app/pages/a.md`, and:

    # app/help.py
    from importlib.resources import files
    def count():
        return len(list(files("app.pages").iterdir()))

    # test_help.py
    from app import help
    def test_count(): assert help.count() == 1

Run `break-it p --keep k`, add `app/pages/b.md`, and run it again. The second has `docs/a.md`, adds
`docs/b.md`, and has:

    # shop.py
    from pathlib import Path
    def pages():
        return Path("docs").glob("*.md")

    # in a TestCase
    self.assertCountEqual(shop.pages(), [Path("docs/a.md")])

- Right: the test is forgotten, since NOTES.md says that one that lists a folder uses the documents
  that come or go there. It now fails on the unchanged code, so it gets no credit (rules 4 and 9).
  A fresh command says `1 test: 0 reliable`, and exits with 2.
- Seen: `Kept from earlier: 1 test`, `1 reliable`, `1 caught` and exit 0, with no message. The first
  way does that on 3.12 and 3.13 too. A change can also stay unnoticed that a fresh command catches.
- It's right if `app/pages` has an `__init__.py`, or if the test says `list(shop.pages())`.
- Not tried, but worth trying: `@pytest.mark.parametrize("page", Path("docs").glob("*.md"))`.

**2. A change is called unnoticed although a test catches it in a `multiprocessing` worker.** Take
`shop.py`, the smoke test and:

    import multiprocessing, os, shop
    from unittest import mock
    def test_pool():
        with mock.patch.dict(os.environ, {"MODE": "x"}, clear=True):
            with multiprocessing.get_context("spawn").Pool(1) as pool:
                assert pool.apply(shop.fee) == 499

- Right: `499 → 500` is caught, as it is without the `patch.dict` (rule 3). README.md says that a
  test which itself starts a Python without our variables is run against every change.
- Seen: `2 tests: 2 reliable`, and `499 → 500` is unnoticed. The same happens with `"forkserver"`
  after `os.environ["PYTHONPATH"] = os.getcwd()`.

**3. The same, if the project has a `sitecustomize.py`,** as projects do to measure the coverage of
child processes. Take `shop.py`, the smoke test, an empty `sitecustomize.py` and:

    import os, subprocess, sys
    def test_command():
        path = os.path.dirname(__file__) + os.pathsep + os.environ.get("PYTHONPATH", "")
        command = [sys.executable, "-c", "import shop; print(shop.fee())"]
        assert subprocess.check_output(command, env=dict(os.environ, PYTHONPATH=path)) == b"499\n"

- Right: `499 → 500` is caught, as it is without that file (rule 3). The child has our `PYTHONPATH`
  and variables, so this isn't one of README.md's gaps.
- Seen: `2 tests: 2 reliable`, and `499 → 500` is unnoticed.

**4. Of two scripts that a test runs by the same relative name, the second isn't reached.** Take
`a/main.py` with `x = 1`, `b/main.py` with `x = 2`, and:

    import os, runpy
    def test_examples():
        top = os.getcwd()
        for folder, wanted in ("a", 1), ("b", 2):
            os.chdir(os.path.join(top, folder))
            assert runpy.run_path("main.py")["x"] == wanted

- Right: both changes are caught, as they are with `os.path.abspath("main.py")` (rule 3).
- Seen: `2 → 3` is "reached by no reliable test". Once another test imports `b.main`, it's unnoticed.

**5. A virtual environment in the project's top folder is taken for the client's code.** Take
`shop.py` and the smoke test in `p`, and run `python3 -m venv p`.
- Right: 1 test and 1 change, since NOTES.md says that copies leave out virtual environments.
- Seen: 61 tests and 161,577 changes. It ran the tests that come inside pip, and used up `--time 30s`.

**6. Some names of the project's top folder set good tests aside.** The report does list them.
- With `src/shop.py`, the smoke test and a test that checks the output of
  `[sys.executable, "-c", "import shop; print(shop.fee())"]`, the change is caught if the folder is
  called `p`. If it's called `p 10:30`, that test is set aside and the change is unnoticed.
- With an `__init__.py` beside `shop.py` and its test, in a folder called `shop-1.0`, no test loads:
  `No module named 'shop-1'`.
- Right: the same verdicts as in a folder called `p`, where both projects have their change caught.

### Known gaps that could hurt, for the owner to decide

README.md or NOTES.md allows each of these. I saw each one, and none prints a warning.
- **A kept catch outlives an edit to what the test reads.** A test ran `cat pages/*` in a shell, and
  `pages/fee.md` was edited. The next command exited with 0, where a fresh one finds an unnoticed
  change. Before the ticket on documents, that edit forgot everything. The same happens when a test
  reads the text of a test file that's then edited.
- **With `--keep`, a test stays set aside after its cause is mended.** Two of three tests that share
  a port were set aside, and `-j 1`, which README.md advises, didn't bring them back. Nor did setting
  a `PYTHONPATH` that had been forgotten. Only deleting FILE or an edit to the project does.
- **A change that a test catches is called unnoticed** if the test runs a `make` target that sets
  `PYTHONPATH`, or runs the code after copying it to a temporary folder.
- **`src` hides Python's own modules.** With no `src/__init__.py`, a `src/email.py` that imports
  `email.utils` can't load. So its tests are set aside, though `python -m unittest` passes them.
- **A slow run counts as an endless one.** `time.sleep(0 → 1)`, run five times, was called caught,
  though the test would have passed after 5 s.

Two more aren't in README.md or NOTES.md, and an owner might accept them:
- A `test_fee.py` with only `assert shop.fee() == 499` at its top level holds no tests. So
  `499 → 500` is unnoticed, though importing that file would fail.
- If a test fills a cache outside the project on its first run, the code that filled it is "reached
  by no reliable test".
