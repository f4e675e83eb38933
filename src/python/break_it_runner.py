"""Lists the tests of one file, or runs one of them, in a copy of the client's project.

python.stet starts this with the client's interpreter, and reads the answer from a JSON file. An
exit code wouldn't do, since changed code may call exit(0) before any test has run.
"""
import argparse
import contextlib
import functools
import importlib
import importlib.util
import inspect
import json
import os
import sys
import unittest
from binascii import crc32

import break_it_trouble
import break_it_watch

MAX_NAME_LENGTH = 200

# The paths that differ from run to run, and what stands for each in a test's name.
folders_of_this_run = {}


def passed(tests=()):
    return {"status": "passed", "tests": list(tests)}


def skipped():
    return {"status": "skipped"}


def failed(reason):
    first_line = reason.strip().split("\n")[0]
    return {"status": "failed", "reason": first_line.encode(errors="replace").decode()}


def failed_with(error):
    return failed(f"{type(error).__name__}: {error}")


def enter_copy(copy, original):
    """Makes imports find the copy, even if the original is installed or is on PYTHONPATH."""
    roots = [copy]
    src = os.path.join(copy, "src")
    if os.path.isdir(src) and not os.path.exists(os.path.join(src, "__init__.py")):
        roots.append(src)
    for entry in sys.path:
        twin = break_it_watch.twin_in_copy(entry, original, copy)
        if twin:
            roots.append(twin)

    sys.path[:0] = roots
    os.environ["PWD"] = copy
    os.environ["PYTHONDONTWRITEBYTECODE"] = "1"
    helpers = os.path.dirname(os.path.realpath(__file__))
    inherited = os.environ.get("PYTHONPATH", "").split(os.pathsep)
    os.environ["PYTHONPATH"] = os.pathsep.join(filter(None, [helpers, *roots, *inherited]))
    os.chdir(copy)


def import_test_file(path):
    """Imports a file under its full name, from the folder above its outermost package."""
    folder, name = os.path.split(os.path.abspath(path))
    names = [] if name == "__init__.py" else [name[: -len(".py")]]
    while os.path.exists(os.path.join(folder, "__init__.py")):
        folder, package = os.path.split(folder)
        names.insert(0, package)
    sys.path.insert(0, folder)
    return importlib.import_module(".".join(names))


def flatten(suite):
    for test in suite:
        if isinstance(test, unittest.TestSuite):
            yield from flatten(test)
        else:
            yield test


def is_function(value):
    """Looks through a partial or a decorator, but doesn't accept just anything that's callable."""
    return callable(value) and (
        isinstance(value, functools.partial) or inspect.isroutine(inspect.unwrap(value))
    )


def plain_tests(module):
    """Yields the test functions, and the test methods of classes that aren't TestCases.

    As with pytest, it doesn't matter where one was defined.
    """
    for name, value in list(vars(module).items()):
        if is_plain_class(name, value):
            yield from plain_methods(module, name, [value])
        elif name.startswith("test") and is_function(value) and getattr(value, "__test__", True):
            yield name, functools.partial(run_function, module, value)


def is_plain_class(name, value):
    is_named = name.startswith("Test") and inspect.isclass(value)
    return is_named and not issubclass(value, unittest.TestCase)


def plain_methods(module, class_name, classes):
    """`classes` ends with the one to look in, after those that it's inside."""
    cls = classes[-1]
    if not getattr(cls, "__test__", True):
        return
    for name in dir(cls):
        value = getattr(cls, name, None) if name.startswith(("test", "Test")) else None
        if is_plain_class(name, value) and value not in classes:
            yield from plain_methods(module, f"{class_name}.{name}", [*classes, value])
        elif name.startswith("test") and callable(value):
            yield f"{class_name}.{name}", functools.partial(run_method, module, cls, name)


def run_function(module, function):
    with set_up(module, "module", module), set_up(module, "function", function):
        call_test(function)


def run_method(module, cls, name):
    with set_up(module, "module", module), set_up(cls, "class", cls):
        instance = cls()
        method = getattr(instance, name)
        with set_up(instance, "method", method):
            call_test(method)


@contextlib.contextmanager
def set_up(owner, level, subject):
    """Calls the likes of setup_method and teardown_method, as pytest does."""

    def call(name, unittest_name):
        hook = getattr(owner, unittest_name, None) if level == "module" else None
        hook = hook or getattr(owner, name, None)
        if inspect.isfunction(hook) or inspect.ismethod(hook):
            parameter_count = hook.__code__.co_argcount - (1 if inspect.ismethod(hook) else 0)
            hook(*([subject] if parameter_count else []))

    call(f"setup_{level}", "setUpModule")
    try:
        yield
    finally:
        call(f"teardown_{level}", "tearDownModule")


def call_test(function):
    result = function()
    if inspect.iscoroutine(result):
        import asyncio  # It's slow to load, and few tests need it.

        asyncio.run(result)
    refuse_if_never_run(result)


class NeverRan(Exception):
    pass


def refuse_if_never_run(result):
    """Judges a test by its result, since a decorator may hide a generator, or run it."""
    if inspect.isgenerator(result) or inspect.isasyncgen(result):
        raise NeverRan("it has a yield, so its body never runs")
    if inspect.iscoroutine(result) and inspect.getcoroutinestate(result) == inspect.CORO_CREATED:
        raise NeverRan("nothing awaits it, so its body never runs")


def require_body_to_run(test):
    """unittest passes a test that only returns a generator or a coroutine, and drops that."""
    call = test._callTestMethod
    has_own_caller = type(test)._callTestMethod is not unittest.TestCase._callTestMethod

    def call_and_check(method):
        if has_own_caller and inspect.iscoroutinefunction(method):
            return call(method)  # It might not await a wrapper.
        result = None

        def keep_result():
            nonlocal result
            result = method()
            return result

        call(keep_result)
        refuse_if_never_run(result)

    test._callTestMethod = call_and_check


def by_portable_name(named_tests):
    """Gives each test a name of its own, which is the same in every copy and fits in an argument.

    A test that's made from data may have anything in its name, such as a file's full path.
    """
    tests = {}
    for name, test in named_tests:
        for folder, stand_in in folders_of_this_run.items():
            name = name.replace(folder, stand_in)
        name = "".join(char if char.isprintable() else ascii(char)[1:-1] for char in name)
        if len(name) > MAX_NAME_LENGTH:
            name = f"{name[:MAX_NAME_LENGTH]}...{crc32(name.encode()):08x}"
        while name in tests:
            name += "'"
        tests[name] = test
    return tests


def tests_in(path):
    module = import_test_file(path)
    # A package's load_tests may search its folder, but those files are each asked for their own.
    pattern = "no other file" if hasattr(module, "__path__") else None
    for test in flatten(unittest.defaultTestLoader.loadTestsFromModule(module, pattern=pattern)):
        name = test.id()
        if name.startswith(module.__name__ + "."):
            name = name[len(module.__name__) + 1 :]
        yield name, test
    for name, run in plain_tests(module):
        yield name, unittest.FunctionTestCase(lambda run=run: run())


class Result(unittest.TestResult):
    """Keeps the answer for one test, which hasn't passed until unittest says so."""

    answer = skipped()

    def unless_failed(self, answer):
        if self.answer["status"] != "failed":
            self.answer = answer

    def addSuccess(self, test):
        self.unless_failed(passed())

    def addError(self, test, error):
        self.answer = failed_with(error[1])

    addFailure = addError

    def addSubTest(self, test, subtest, error):
        if error:
            self.addError(test, error)

    def addSkip(self, test, reason):
        # After a skipped subtest the rest of the test runs, but unittest reports no success.
        self.unless_failed(passed() if isinstance(test, unittest.case._SubTest) else skipped())

    def addExpectedFailure(self, test, error):
        self.answer = skipped()

    def addUnexpectedSuccess(self, test):
        self.answer = failed("it was expected to fail")


def with_unittest(path, name):
    tests = by_portable_name(tests_in(path))
    if name is None:
        return passed(tests)
    if name not in tests:
        return skipped()  # The change renamed or removed it, which no one running the suite sees.

    if hasattr(tests[name], "_callTestMethod"):
        require_body_to_run(tests[name])
    result = Result()
    unittest.TestSuite([tests[name]]).run(result)  # A suite also runs setUpClass and setUpModule.
    return result.answer


class PytestPlugin:
    """Narrows a pytest session to the named test, and keeps its answer."""

    def __init__(self, name):
        self.name = name
        self.answer = skipped()

    @staticmethod
    def by_name(items):
        return by_portable_name((item.nodeid.partition("::")[2], item) for item in items)

    def pytest_collection_modifyitems(self, items):
        if self.name is not None:
            items[:] = [item for name, item in self.by_name(items).items() if name == self.name]

    def pytest_collection_finish(self, session):
        if self.name is None and self.answer == skipped():
            self.answer = passed(self.by_name(session.items))

    def pytest_collectreport(self, report):
        if report.failed:
            self.answer = failed(report.longreprtext.strip().split("\n")[-1])

    def pytest_runtest_logreport(self, report):
        self.pytest_collectreport(report)
        if report.when == "call" and report.passed and self.answer == skipped():
            self.answer = passed()


def with_pytest(path, name):
    import pytest

    arguments = [os.path.abspath(path), "--tb=short"]
    if name is None:
        arguments.append("--collect-only")
    # The project's settings may ask for coverage, which takes over the trace, or for workers.
    for module, option in (("pytest_cov", "--no-cov"), ("xdist", "-n0")):
        if importlib.util.find_spec(module):
            arguments.append(option)

    plugin = PytestPlugin(name)
    code = int(pytest.main(arguments, plugins=[plugin]))
    found_no_tests = 5
    if code in (0, found_no_tests) or plugin.answer["status"] == "failed":
        return plugin.answer
    return failed(f"pytest exited with code {code}")


def try_fence(scratch, answer_path):
    with open(answer_path, "w") as file:  # A fence that half works may let nothing be opened.
        try:
            import break_it_fence

            break_it_fence.try_out(os.path.realpath(scratch))
            answer = passed()
        except Exception as error:
            answer = failed_with(error)
        file.write(json.dumps(answer))


def main():
    parser = argparse.ArgumentParser()
    for option in ("copy", "original", "scratch", "answer", "file", "test", "trace", "loads"):
        parser.add_argument("--" + option)
    for flag in ("pytest", "fence", "try-fence"):
        parser.add_argument("--" + flag, action="store_true")
    options = parser.parse_args()
    del sys.argv[1:]
    if options.try_fence:
        return try_fence(options.scratch, options.answer)
    if options.fence:
        import break_it_fence  # It needs ctypes, which not every Python has.

        break_it_fence.enter(options.original)

    copy = os.path.realpath(options.copy)
    answer_path = os.path.realpath(options.answer)
    os.environ["BREAK_IT_COPY"] = copy
    os.environ["BREAK_IT_ORIGINAL"] = options.original
    if options.trace:
        os.environ["BREAK_IT_TRACE"] = os.path.realpath(options.trace)
    if options.loads:
        os.environ["BREAK_IT_LOADS"] = os.path.realpath(options.loads)
    os.environ["TMPDIR"] = os.path.realpath(options.scratch)
    folders_of_this_run.update({copy: ".", os.environ["TMPDIR"]: "$TMPDIR"})
    break_it_trouble.clear()
    enter_copy(copy, options.original)
    break_it_watch.start()

    save, encode = open, json.dumps  # A test may leave these replaced by mocks.
    try:
        answer = (with_pytest if options.pytest else with_unittest)(options.file, options.test)
    except unittest.SkipTest:
        answer = skipped()
    except BaseException as error:
        answer = failed_with(error)

    try:
        with save(answer_path, "w") as file:
            file.write(encode(answer))
    except OSError as error:
        break_it_trouble.note_if_disk_failed(error)
        raise


if __name__ == "__main__":
    main()
