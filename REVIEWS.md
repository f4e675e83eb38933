# Reviews

## 2027-01-09, at c994c57

Tried, on the built command with Python 3.11 unless another is named, and found sound:
- README doctests that are edited, added and removed; a FILE that's cut short, linked, inside the
  project or used by two commands at once; SIGINT, SIGQUIT and SIGKILL during a run.
- Shell commands that write to the original; file names with line breaks or bytes that aren't UTF-8;
  a loop of links; a change that nests folders without end.
- All 7,854 changes to eight of Python 3.13's own tests of syntax, each of which still compiled.
- 1,000 shell tests with 48,000 changes. Carrying on took 3.8 GB, and 14 s for `--time 10s`.

Real pytest isn't installed, so `--pytest` wasn't tried.

### Bugs, worst first

Where `shop.py` isn't given, it's `def fee(): return 499`, on two lines. The *smoke test* is a
`test_smoke.py` whose one test calls `shop.fee()` and checks nothing.

**1. With `--keep`, a test that lists a folder can keep stale results when a document is added.**
There are two ways to see it. The first has an empty `app/__init__.py`, an `app/pages/a.md`, and:

    # app/help.py
    from importlib.resources import files
    def count():
        return len(list(files("app.pages").iterdir()))

    # test_help.py
    from app import help
    def test_count(): assert help.count() == 1

Run `break-it p --keep k`, add `app/pages/b.md`, and run it again. The second has `docs/a.md`, adds
`docs/b.md`, and has:

    # shop.py
    from pathlib import Path
    def pages():
        return Path("docs").glob("*.md")

    # in a TestCase
    self.assertCountEqual(shop.pages(), [Path("docs/a.md")])

- Right: the test is forgotten, since NOTES.md says that one that lists a folder uses the documents
  that come or go there. It now fails on the unchanged code, so it gets no credit (rules 4 and 9).
  A fresh command says `1 test: 0 reliable`, and exits with 2.
- Seen: `Kept from earlier: 1 test`, `1 reliable`, `1 caught` and exit 0, with no message. The first
  way does that on 3.12 and 3.13 too. A change can also stay unnoticed that a fresh command catches.
- It's right if `app/pages` has an `__init__.py`, or if the test says `list(shop.pages())`.
- Not tried, but worth trying: `@pytest.mark.parametrize("page", Path("docs").glob("*.md"))`.

**2. A change is called unnoticed although a test catches it in a `multiprocessing` worker.** Take
`shop.py`, the smoke test and:

    import multiprocessing, os, shop
    from unittest import mock
    def test_pool():
        with mock.patch.dict(os.environ, {"MODE": "x"}, clear=True):
            with multiprocessing.get_context("spawn").Pool(1) as pool:
                assert pool.apply(shop.fee) == 499

- Right: `499 → 500` is caught, as it is without the `patch.dict` (rule 3). README.md says that a
  test which itself starts a Python without our variables is run against every change.
- Seen: `2 tests: 2 reliable`, and `499 → 500` is unnoticed. The same happens with `"forkserver"`
  after `os.environ["PYTHONPATH"] = os.getcwd()`.

**3. The same, if the project has a `sitecustomize.py`,** as projects do to measure the coverage of
child processes. Take `shop.py`, the smoke test, an empty `sitecustomize.py` and:

    import os, subprocess, sys
    def test_command():
        path = os.path.dirname(__file__) + os.pathsep + os.environ.get("PYTHONPATH", "")
        command = [sys.executable, "-c", "import shop; print(shop.fee())"]
        assert subprocess.check_output(command, env=dict(os.environ, PYTHONPATH=path)) == b"499\n"

- Right: `499 → 500` is caught, as it is without that file (rule 3). The child has our `PYTHONPATH`
  and variables, so this isn't one of README.md's gaps.
- Seen: `2 tests: 2 reliable`, and `499 → 500` is unnoticed.

**4. Of two scripts that a test runs by the same relative name, the second isn't reached.** Take
`a/main.py` with `x = 1`, `b/main.py` with `x = 2`, and:

    import os, runpy
    def test_examples():
        top = os.getcwd()
        for folder, wanted in ("a", 1), ("b", 2):
            os.chdir(os.path.join(top, folder))
            assert runpy.run_path("main.py")["x"] == wanted

- Right: both changes are caught, as they are with `os.path.abspath("main.py")` (rule 3).
- Seen: `2 → 3` is "reached by no reliable test". Once another test imports `b.main`, it's unnoticed.

**5. A virtual environment in the project's top folder is taken for the client's code.** Take
`shop.py` and the smoke test in `p`, and run `python3 -m venv p`.
- Right: 1 test and 1 change, since NOTES.md says that copies leave out virtual environments.
- Seen: 61 tests and 161,577 changes. It ran the tests that come inside pip, and used up `--time 30s`.

**6. Some names of the project's top folder set good tests aside.** The report does list them.
- With `src/shop.py`, the smoke test and a test that checks the output of
  `[sys.executable, "-c", "import shop; print(shop.fee())"]`, the change is caught if the folder is
  called `p`. If it's called `p 10:30`, that test is set aside and the change is unnoticed.
- With an `__init__.py` beside `shop.py` and its test, in a folder called `shop-1.0`, no test loads:
  `No module named 'shop-1'`.
- Right: the same verdicts as in a folder called `p`, where both projects have their change caught.

### Known gaps that could hurt, for the owner to decide

README.md or NOTES.md allows each of these. I saw each one, and none prints a warning.
- **A kept catch outlives an edit to what the test reads.** A test ran `cat pages/*` in a shell, and
  `pages/fee.md` was edited. The next command exited with 0, where a fresh one finds an unnoticed
  change. Before the ticket on documents, that edit forgot everything. The same happens when a test
  reads the text of a test file that's then edited.
- **With `--keep`, a test stays set aside after its cause is mended.** Two of three tests that share
  a port were set aside, and `-j 1`, which README.md advises, didn't bring them back. Nor did setting
  a `PYTHONPATH` that had been forgotten. Only deleting FILE or an edit to the project does.
- **A change that a test catches is called unnoticed** if the test runs a `make` target that sets
  `PYTHONPATH`, or runs the code after copying it to a temporary folder.
- **`src` hides Python's own modules.** With no `src/__init__.py`, a `src/email.py` that imports
  `email.utils` can't load. So its tests are set aside, though `python -m unittest` passes them.
- **A slow run counts as an endless one.** `time.sleep(0 → 1)`, run five times, was called caught,
  though the test would have passed after 5 s.

Two more aren't in README.md or NOTES.md, and an owner might accept them:
- A `test_fee.py` with only `assert shop.fee() == 499` at its top level holds no tests. So
  `499 → 500` is unnoticed, though importing that file would fail.
- If a test fills a cache outside the project on its first run, the code that filled it is "reached
  by no reliable test".

## 2027-01-09, a second look, at dfc5587

The code is as it was for the review above, so I looked elsewhere. Tried, on the built command with
Python 3.11 unless another is named, and found sound:
- 103,993 changes in ten real packages. Each is listed under the function that Python's `ast` gives,
  and each `==`, `!=`, `and`, `or`, `True` and `False` that `tokenize` finds has its change.
- A FILE that the program of 1e514aa wrote, opened after documents were edited and added.
- `nohup` and then SIGHUP; a 2.2 GB data file; links with full paths, and a project behind a link.
- A `RecursionError` in a thread (3.8, and 3.10 to 3.13) or in a process pool; `PYTHONWARNINGS=error`;
  the signals and standard streams that a test inherits.

No Python here has pytest, so `--pytest` still hasn't been tried.

### Bugs, worst first

`shop.py` and the *smoke test* are as above. The numbers go on from that review's.

**7. A test whose child runs the original code counts as reliable, so all that it would catch is
called unnoticed.** Take `src/shop.py`, installed in editable mode in the environment that
`--python` names (I used `setup.py develop`), and:

    import subprocess, sys
    def test_command():
        command = [sys.executable, "-c", "import shop; print(shop.fee())"]
        assert subprocess.check_output(command, env={"LANG": "C"}) == b"499\n"

- Right: `499 → 500` is caught, as it is without `env`, and the test does fail if that edit is made
  by hand. Or else the test is set aside: NOTES.md says so of one that "still runs the original code".
- Seen: `1 test: 1 reliable`, and `499 → 500` is unnoticed, with no message. The same happens with
  `-I`, or with `env=dict(os.environ, PYTHONPATH="plugins")`.

**8. The lines of a signal's handler often aren't reached, if the signal comes while the code is
busy.**

    # shop.py
    import signal
    status = None
    def stop(*_):
        global status
        status = 143
    def serve():
        signal.signal(signal.SIGALRM, stop)
        while status is None:
            pass
        return status

    # test_shop.py
    import shop, signal
    def test_smoke(): shop.stop()
    def test_stop():
        signal.setitimer(signal.ITIMER_REAL, 0.05)
        assert shop.serve() == 143

- Right: `143 → 144` is caught, since `test_stop` always runs that line (rule 3). It is caught with
  `signal.pause()` in place of `pass`.
- Seen: it's unnoticed in 6 of 10 commands. When a test sent SIGTERM to a busy child, the handler's
  line was "reached by no reliable test" in 9 of 12 commands, on 3.8, 3.11 and 3.13 alike.
- On 3.12 and 3.13, so was a `__del__` that the collector of cycles ran during a busy loop.

**9. With `--keep` on Python 3.8 to 3.10, `Path.exists()` on a document can go unseen.** It takes an
environment that imports `pathlib` as it starts. An editable install of this `shop.py` by setuptools
65 does that, and so does a `.pth` file with `import pathlib`. The project has a `NOTES.md`, and:

    # shop.py
    from pathlib import Path
    def has_notes():
        return Path("NOTES.md").exists()

    # test_shop.py
    import shop
    def test_notes(): assert shop.has_notes() is True

Run `break-it p --keep k --python v/bin/python`, remove `p/NOTES.md`, and run it again.
- Right: the test is forgotten, since it "looked whether it's there". It now fails on the unchanged
  code, so it gets no credit (rules 4 and 9). A fresh command says `0 reliable`, and exits with 2.
- Seen: `Kept from earlier: 1 test`, `1 caught` and exit 0. It's right without that import, or on 3.11
  to 3.13.

**10. A test file with the name of one of Python's modules loses its tests, with no message.** Take
`shop.py`, the smoke test in `checks/smoke.py`, a test that asserts `shop.fee() == 499` in
`checks/signal.py`, and `--tests checks`.
- Right: 2 tests, and the change is caught, as it is if the file is `checks/json2.py`. At the least,
  the file is listed as set aside.
- Seen: `1 test: 1 reliable`, and `499 → 500` is unnoticed. So it is with `json.py` and `io.py`.

**11. Code with a name like `ab_test.py` is passed over, even if `--tests` says that it holds no
tests and `--only` names it.** Take `shop.py`, a test in `tests/` that asserts its fee, and an
`ab_test.py` with `def bucket(n): return n % 2`. Give `--tests tests --only ab_test.py --only shop.py`.
- Right: the changes in `bucket` are listed as reached by no test, with exit 1. With that `--tests` it
  isn't a test file, and README.md says that "all code but the tests" is changed.
- Seen: `1 change: 1 caught` and exit 0, with no word of the file. The same happens without `--only`.

**12. A file in Shift JIS can lose its changes, and get a false catch.** Take the smoke test, and
this `shop.py` in that encoding. The second byte of `表` is a backslash's.

    # coding: shift_jis
    def title():
        return "表"
    def fee():
        return 499

- Right: `499 → 500` is unnoticed, and `title` isn't reached, as with `本` in its place (rules 2 and 7).
- Seen: `1 change: 1 caught` and exit 0, though the only test checks nothing.

**13. Tests that share a name take minutes where seconds would do.** That's how a table of cases is
often run in unittest:

    class Case(unittest.TestCase):
        def runTest(self): self.assertEqual(shop.fee(), 499)
    def load_tests(loader, tests, pattern):
        return unittest.TestSuite(Case() for row in range(3000))

- Right: about as fast as when each has an `id()` of its own. Then `--time 30s` checks 563 tests.
- Seen: it checks 36. At that rate step 1 takes 40 minutes and not 3, so the default `--time` tries
  no change.

**14. A pause by Ctrl-Z during step 1 is paid for five times over by each endless run.** A test
sleeps for 0.5 s and then calls a function with three changes that loop forever. Send SIGTSTP 0.2 s
after `checking test 1 of 1`, and SIGCONT 15 s later.
- Right: about 11 s more, which is what the command takes without a pause. The test's "usual time"
  hasn't changed.
- Seen: 83 s more. At that rate, after a pause of 2 minutes one endless run outlasts the default
  `--time`.

**15. Some tests that pass under plain Python are set aside.** The report does list them, but what
they'd catch is called unnoticed. Right, in each case: the test is reliable.
- One calls code that gives a `DeprecationWarning`, inside `warnings.catch_warnings(record=True)`,
  and asserts that there was one warning. `python -m unittest` passes it. Seen: `0 != 1`.
- `tests/test_fee.py` has `from .helpers import FEE`, and `tests` has no `__init__.py`.
  `python -m unittest tests.test_fee` passes it. Seen: `attempted relative import`.
- One asserts that a key file in the project, of mode 600, is private. In the copy it isn't.
- One calls `sqlite3.connect(":memory:")` after its working folder, a temporary one, has been
  removed. Seen: `FileNotFoundError`.
- With `PYTHONSAFEPATH=1`, every test file "exited early, with code 1", and the command says that this
  machine can't protect the original, and that no test passes. That's its own failure, and not theirs.

### Gaps that could hurt, for the owner to decide

I saw each of these. README.md or NOTES.md can be read to allow them. Only the last one prints
anything about it.
- **A stale copy of a test gets credit, and hides a real gap.** `tests/test_shop.py` checks nothing,
  but Jupyter's `tests/.ipynb_checkpoints/test_shop-checkpoint.py` still has an old assertion. The
  change is called caught, with exit 0. Old tests in `build/lib/tests`, or in a second checkout in
  `.worktrees/old`, get credit too. The report never says which test made a catch.
- **A change that adds a failing test is called unnoticed.** `load_tests` makes one test for each of
  `range(shop.COUNT)`. With `2 → 3` the new one fails, and so does `python -m unittest`.
- **`ctypes.util.find_library`, which `import trio` calls, makes a test reach the whole project.** A
  function that nothing calls is then listed as unnoticed. With `--keep`, a line added to README.md
  forgets each such test if `pyproject.toml` names the README, which is the ticket's own complaint.
- **Some integers are never changed,** though README.md says that a change "adds 1 to an integer".
  `MODE = 0o600`, `MASK = 0xFF` and numbers from 2**63 - 1 up get no change, so the exit code can be 0.
- **A swap file that vanishes while the project is being read ends the command,** with
  `no such file or folder` and exit 2. I saw that once in 15 commands, with one that came and went
  every 10 ms.
