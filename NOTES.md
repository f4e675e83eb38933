# Notes

## Open questions about the spec

- **Should editing a document forget a test that reads it?** The ticket says that it forgets nothing,
  but a README may be run as a doctest, or hold what a test expects, and then rule 9 would break. We
  keep the rule: the tests that used that document are forgotten, with no message, and no others.

## Rules that must always hold

1. My client's files are never touched, or I'm warned beforehand that this machine can't ensure it.
2. Each trial contains exactly one change.
3. A change is called unnoticed only after every reliable test that reaches its line has passed, now
   or in a kept result that still stands, even in a report that was cut short.
4. A test that fails on the unchanged code never gets credit for catching anything, and loses what
   it had from earlier commands.
5. Only tests that reach the changed line are run against a change.
6. The command stops when its time is up, whatever the tests do, and leaves nothing running.
7. No change goes missing: each one that wasn't caught is in the report, once.
8. No test gets credit for a failure of the command itself.
9. A kept result is never used once its test, the code or the settings have changed. With steady
   tests, a series of commands ends with the verdicts that one fresh command would give.
10. Keeping results never touches my client's files.
11. A command that's refused leaves the file of kept results as it was.
12. An edit to a document never hides another difference in the project.

## Other rules

- The client's code is Python.
- An endless run is a catch, provided that it hangs again, and that the same test ends in time on
  the unchanged code.
- A line that no reliable test reaches is listed as never tried.
- A test that fails only some of the time with a change, and never without it, stays reliable and
  gets no credit. Unless another test catches the change, it's listed as undecided.
- Reading a file's text doesn't reach it, even if that text is then run by `exec`.
- A test reaches a change if it runs any line of that statement, even while it imports the file. So
  a constant or a default argument is reached by every test that imports its module.
- If something turns a test's trace off, even for a time or in one thread, the test counts as
  reaching all of every file it loaded.
- A test counts as reaching the whole project if it starts a shell, or a script that isn't Python,
  whatever that runs. A shell is known by its name or its link's, and a script by its `#!` line.
  A file that's given to Perl, Ruby, Node, PHP, Lua, Tcl or R is a script too.
- So does a test that starts a program in a way that would hide a Python from the trace: with an
  environment that lacks ours, or with `-I`, `-E` or `-S`, even in a script's `#!` line.
- Before Python 3.10, the trace can't show a constant condition, a `break` or a `continue`. So there
  each is reached by every test that loads its file.
- While it's traced, a test gets `--test-time` plus 50 times what it took without the trace.
- A `PYTHONHASHSEED` that Python would refuse, such as -1 or one above 4294967295, counts as 0.
- Each test runs alone, so one that depends on an earlier test is set aside.
- A test that's skipped, or is expected to fail, is set aside. If it's only skipped or missing once
  a change is made, it has neither passed nor caught it, and the change may be listed as undecided.
  Skipping its subtests, even all of them, doesn't skip a test.
- A test whose body never runs, because it has a `yield` or nothing awaits it, is set aside. With
  `--pytest`, that's left to pytest.
- A change with only some of its tests run when time is up is listed as unfinished. A run that the
  deadline interrupts counts for nothing, and nor does a failure that hasn't been repeated yet. So
  if that was its first test, the change was never tried.
- The command has failed, and not the test, if the interpreter ends before the test begins, or if
  the disk can't take a run's answer or trace, even when it's the changed code that filled it.
  Before the trials, such a failure gives no report. After that, the report says that time ran out.
- No change is tried until every test has been run on the unchanged code.
- A test that exits or crashes before it gives a result has failed, even with exit code 0.
- A `test*.py` that mentions `TestCase`, `self.assert` or `load_tests` holds tests too. In a folder
  called `test` or `tests`, so does such an `__init__.py`, and `def test` is enough for either.
- A link with a test file's name is a test file, and what it leads to isn't changed.
- Test files are never changed. Nor, unless `--only` names them, are `setup.py`, `conftest.py` and
  folders called `test` or `tests`.
- A `test…` function or a `Test…` class that a test file imports is one of its tests, as it is for
  pytest, unless its `__test__` is false. That goes for the client's own `test_connection` too. A
  `Test…` class inside another also holds tests.
- Without `--pytest`, plain tests get `setup_method`, `teardown_module` and the like, but no
  fixtures and no `conftest.py`.
- In a test's name, the copy's path is shown as `.`, what can't be printed is escaped, and a long
  name is cut short.
- `if __name__ …` isn't changed, nor is any statement that has both `__name__` and `__main__`, nor
  anything inside a string.
- Copies leave out version control, caches, `node_modules` and virtual environments. With a message,
  they leave out pipes, sockets, and links that don't lead to something in the project.
- Imports look in the copy's top folder and its `src`, and in the copy's version of any folder of
  the project that's on Python's path. A test that still runs the original code is set aside.
- A program that tries to change the original is told that it's read-only. That covers modes,
  owners, times and attributes too, making a hard link to one of its files, writing through a hard
  link that was already there, and renaming a folder above it.
- Inside the fence, core dumps start turned off, and a call of `PR_SET_DUMPABLE` to hide a program's
  memory does nothing. io_uring, and system calls that are newer than Linux 6.17, look as if the
  kernel lacked them.
- Python doesn't say which folder an `os.open` starts from. So writing to a relative path is stopped
  if it would lead into the original from any folder that the test has open.
- `--time` starts once the project and any kept results have been read. After a signal, the command
  reports and then ends by that signal.
- The folder `break-it` is private, so two users who run the command at once need different TMPDIRs.
  If the command is killed outright, its copies stay there.
- A test's own TMPDIR is about 60 bytes longer than the command's. If that one has more than 16,
  the sockets of `multiprocessing` may not fit.

### With `--keep`

- A test's check is kept only once it's whole, and a catch only once it has been repeated. A result
  that leaves a change undecided is kept too. The rechecks of a test that wavers aren't carried on.
- What's compared is each file's bytes and whether it's executable, where each link leads, and the
  folders. A folder that comes or goes with just documents and test files in it is no difference of
  its own, but an empty one is.
- If a link or an empty folder takes a document's place, or gives way to one, everything is
  forgotten. That path is only named if there's no other to name.
- A test has used a document if any of its runs opened it, even in vain or by a link, looked whether
  it's there, or gave its name to a program. One that lists a folder uses the documents that come or
  go there, but importing, and pytest's search for tests, don't count.
- If a test starts a shell or the like, or was kept before documents were watched, we can't tell
  which it used. It's forgotten if the ending of a document that differs, such as `.md`, appears in
  a link's target or in any file other than documents and the likes of `.gitignore`.
- A new `__init__.py`, or with `--pytest` a new `conftest.py`, that's a test file forgets the tests
  in and below its folder. A test whose import a new test file would now hide is kept.
- Renaming the project's top folder is only a move, unless it has an `__init__.py`. Then everything
  is forgotten.
- A file that becomes a test file by an edit, or stops being one, counts as code. So does a helper
  such as `conftest.py`, or what a linked test file leads to, unless it's a test file or a document.
- A test has loaded a file if any of its runs did, even one with a change, or one in another Python
  that it started. If any run starts what could hide that, such as a shell, it may have loaded all.
- A test file that won't load counts as set aside. A file is asked for its tests again by the same
  rules by which a test is forgotten.
- `--python` and `--tests` are compared as they're written, and in order. So `--python python3`
  differs from no `--python`. The other settings are compared by value, even if the project changed.
- FILE is also inside the project if it's a hard link to a file that's copied, or a link that lies
  in the project and leads out. One that isn't a plain file, such as `/dev/null`, is refused.
- A failure before the trials gives no report, but what was learned until then is saved.
- If the last save fails, that's a failure midway too. After a signal, the command gives the reason
  and still ends by that signal.
- If two commands use one FILE at once, it has the results of the one that saved last.
