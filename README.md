# Break It on Purpose

`break-it` plants small faults in copies of a Python project, runs the likeliest tests against
each, and shows where the test suite notices nothing. It needs Linux and Python 3.8 or later.

    stet release -o out/break-it
    out/break-it example --time 2m

```
Unnoticed: every reliable test that reaches the line passed
  shop.py: shipping (2 of 5 caught)
      5  if cents «>= → >» 5000:
      5  if cents >= «5000 → 5001»:
      7  return «499 → 500»

Never tried: no reliable test reaches the line
  shop.py: refund (0 of 3 caught)
     19  «return cents if is_damaged else cents // 2 → return None»
     19  return cents if is_damaged else cents «// → *» 2
     19  return cents if is_damaged else cents // «2 → 3»

Set aside: these tests didn't pass on the unchanged code
  tests/test_shop.py: ShopTest.test_refund: AssertionError: 500 != 400

4 tests: 3 reliable.
16 changes: 10 caught (1 by a run that had to be stopped), 3 unnoticed, 3 reached by no reliable test.
```

It exits with 0 if every change was caught, 1 if some weren't, and 2 if it couldn't do its work.
Ctrl-C stops it early, with a report. So does a failure once it has begun trying changes, as on a
full disk. It then gives the reason, and exits with 2.

| Option | What it sets | Default |
|-|-|-|
| `-t`, `--time` | When to stop running tests, and report | `10m` |
| `-j`, `--jobs` | How many tests run at once. Use 1 if they share a port or a database | one for each core |
| `--only GLOB` | The files or folders to change. It can be repeated | all code but the tests |
| `--tests GLOB` | The files that hold tests. It can be repeated | `test_*.py`, `*_test.py`, `tests.py` |
| `--python PROGRAM` | The interpreter, such as `client/.venv/bin/python` | `python3` |
| `--pytest` | Runs the tests with pytest | unittest, and plain `test_` functions |
| `--test-time` | How long a test may take on the unchanged code. It gets longer while it's traced | `1m` |
| `--memory` | How many megabytes a test's process may use | `4096` |
| `--keep FILE` | Where to keep the results, and carry on from them | nothing is kept |

An `--only` or `--tests` pattern that matches no Python file in the project is refused.

## Carrying on

With `--keep FILE`, a command does only the work that earlier ones left, and its report and exit
code cover old and new results together. Here one test is added while pairing:

    out/break-it example --keep shop.kept
    printf 'import shop\ndef test_edge(): assert shop.shipping(5000) == 0\n' > example/tests/test_edge.py
    out/break-it example --keep shop.kept

```
…
Kept from earlier: 3 tests.
5 tests: 4 reliable.
16 changes: 12 caught (1 by a run that had to be stopped), 1 unnoticed, 3 reached by no reliable test.
```

**Deleting FILE starts afresh.** `--time`, `--jobs` and `--only` may differ each time, and FILE
keeps the results that `--only` leaves out. It's saved every 2 seconds and before the report, so a
command that's killed loses little. If a save fails, the command stops, reports and exits with 2.

| What differs in the copies | What's forgotten |
|-|-|
| Documents, whether edited, added or removed | Nothing, unless a test uses one of them. Then just that test |
| Test files, whether edited, added or removed | The tests in those files, those that loaded one, those that count as reaching the whole project, and those that were set aside |
| Anything else | Everything, and one such path is named |

A *document* is a file whose name ends in `.md`, `.rst`, `.swp` or `~`, in lower case. A link or a
folder isn't one. Documents still go into the copies, so a test may use one, as when it runs a
README as a doctest. That can't be seen for a test that starts a shell, or in a FILE from before
documents were watched. Those tests are forgotten if the rest of the project mentions that ending.

File times don't matter, and nor does where the project is. The command refuses, and leaves FILE as
it was, if FILE is inside the project, can't be written, is damaged or isn't this program's, or was
made with another `--python`, `--tests`, `--pytest`, `--test-time`, `--memory` or hash seed.

Some changes go unseen, so delete FILE after one of these:
- Nothing outside the copies is compared, such as installed packages.
- A test that only reads another test file's text hasn't loaded it. Nor has one that looked for a
  test file before it was added.
- A test may use a document unseen, if a C extension or another program finds it for the test, as in
  `grep -r fee docs`. So may one that only asks whether a folder of documents exists.

## How it works

1. Each test runs twice on the unchanged code, which shows how long it takes and the lines that it
   reaches. A test that doesn't pass both times is set aside.
2. Changes are tried several at once, with the time shared evenly among functions. A change reverses
   a comparison or moves its boundary, swaps an operator, adds 1 to an integer, flips a Boolean or a
   condition, swaps `break` and `continue`, returns `None`, or drops a call or a `raise`.
3. The tests that reach a change run one by one until one fails. Quick tests go first, and those
   that have caught faults in the same statement, function or file.
4. A run is stopped after 3 s plus five times the test's usual time, and counts as a failure.
5. After a failure, the test runs on the unchanged code again. If it doesn't pass there, it's set
   aside, and every change that it had caught is tried again without it.
6. The failure then has to be repeated twice. If it isn't, the test has neither caught the change
   nor passed. The first time that happens to a test, it gets up to 50 more runs on the unchanged
   code, for about a minute, to see if it's flaky. The repeats of a stopped run are stopped sooner,
   after 0.5 s plus twice the time of step 5.

Every run gets a new process and a new copy of the project. Copying 2,700 files (47 MB) took about
0.15 s, on one core, so point the command at no more than the tests need. All runs share one hash
seed: your `PYTHONHASHSEED` if it's a number, and otherwise 0.

Each run is also *fenced*: the kernel holds up every system call that may change a file, whichever
of the test's programs makes it, and the call fails if it would change the original. That takes no
special rights, and adds about 15 ms to a run and 0.06 ms to each such call. It needs seccomp's
notifications (Linux 5.5), a 64-bit Python with `ctypes`, and x86-64 or ARM64. Where it doesn't
work, the command says so before any test runs, and only stops what a watched Python would write.

## What's proved, and what isn't

**Proved**
- *Verdicts.* A change is called unnoticed exactly when step 1 is complete, the change has reliable
  tests that reach it, and each has a recorded pass against it. Credit only goes to a test with a
  recorded failure or stopped run against that change, and none on the unchanged code. A test that
  has been set aside isn't trusted again by that command. A later command may check it afresh.
- *Checking the tests (step 1).* A reliable test passed both its runs, and reaches just the changes
  whose statements have a line in its own trace. The step is only complete once every test file has
  been asked for its tests, and every test that they named is on record. With `--keep`, a kept
  answer may stand in for a file's or a test's.
- *Trials.* The test that's picked for a change is reliable, reaches it, and has no result for it
  yet. A result is recorded for the test that ran and the change that it ran with. A failure is
  only recorded if the test failed in all three runs with the change, and passed again without it.
  At least one of the three was allowed as much time as the run without it.
- *Finishing.* A report has no change that's unfinished or untried for lack of time, unless a run was
  interrupted or couldn't be made. If a run can't be made in the trials, the command still goes on
  to print the report, and doesn't exit with 0.
- *Copies.* A run's process starts only once its copy has every file that was read from the project.
  Each has the bytes that were read, apart from the one change that was asked for.
- *The fence.* Every run is told to put up the fence, unless you've been warned that there's none.
- *The report.* Each change that wasn't caught is entered once, in the section for its verdict and
  under its own function. The command exits with 0 only if every change was caught.
- *Forgetting.* These rules go by what FILE records of the settings, the project and each test.
  - Nothing is used if the settings differ, or if the project differs in more than test files,
    documents and their folders. The path that's then picked to be named is only a document's if
    there's no other.
  - If test files differ, a test is forgotten if it's in one, loaded one, started what can't be
    watched, or was set aside.
  - If a document differs, a test that used it by name is forgotten.
- *Saving.* Each result of a trial is handed on to be kept. The command doesn't exit with 0 unless
  its last save went through.

**Checked by the compiler, and as it runs:** the command itself can only write in `break-it` in the
temporary folder, and to FILE. It refuses a project that contains that folder, and checks before
each save that FILE is outside the project.

**Only tested,** which is where the proofs stop:
- All that runs in Python: finding a file's tests, seeing which lines one reaches and whether it
  passed, and the fence itself. Reading its trace and answer back is too.
- Telling a run that couldn't be made from a test that failed.
- Reading the project, and which of its files are left out. Finding the changes and the test files,
  and refusing a pattern. That a copy has its links, and is made in the folder where its test runs.
- That the trials, as they run at once, keep one record that starts as step 1 left it. Each update
  to that record is proved to change nothing else.
- That only the deadline, a signal or a failed save interrupts a run, that the command then stops,
  and that nothing is left running.
- That FILE records the truth: the settings, the project's files and folders, each result, and the
  files and documents that each test used. When saves are made, reading FILE back, and matching its
  results to today's changes.
- That a change to documents forgets a test that only listed their folder, or whose use of them
  can't be seen, and that it forgets no other test.
- That a series of commands ends with the verdicts that a fresh one would give.
- The order of the runs, how long each may take, the rechecks of step 6, and the report's text and
  counts.

REVIEWS.md lists the bugs that are known in those parts.

It has been tried with Python 3.8 to 3.13, and only on x86-64. `--pytest` has only met a stand-in
for pytest.

## What it can't see

- It isn't a sandbox. Tests run changed code with your rights, so keep them away from real data.
- The fence stops accidents, and not a test that sets out to defeat it. It doesn't cover what a
  server that's already running does for a test, such as Docker or a database, nor a path that leads
  to the original only through another mount, a `chroot` or a disk that ignores case.
- Inside the fence, 32-bit programs and set-user-id ones such as `sudo` don't work. And a signal's
  handler may interrupt a call that changes a file, as it can on a network disk. A test that fails
  for one of those reasons is set aside.
- If a full disk fails a test's own write, but leaves room for our results, the test is blamed.
- A Python is unwatched if it's started without our `PYTHONPATH` and variables, or with `-I`, `-E`
  or `-S`. A test that does that itself is run against every change, and so is one that starts a
  shell or a script that isn't Python. But if another program or a C extension does it for the test,
  as in `make check` or `timeout 5 sh run.sh`, the lines that such a Python runs aren't seen, so
  their changes may wrongly be called unnoticed.
- Nor are lines seen that run from source text which a test has read or copied elsewhere, or in a
  thread that a C library started.
- A test that only fails with another hash seed won't be set aside. And the seed doesn't fix the
  order of a set of things that are hashed by their address, such as classes.
- Tracing is slow, so a test that checks its own speed may be set aside.
- A flaky test can still get credit if it fails three times with one change, and never without it.
  For one that fails one time in ten, that's less than once in 1,000 changes, and for one that fails
  half the time, about once in 100 commands.
- Some changes make no difference to what the code does, so no test could catch them.
