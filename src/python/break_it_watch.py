"""Watches a Python process that runs in a copy of the client's project."""
import atexit
import os
import sys
import threading

# These are bound now, since a test may replace them with mocks.
from os import close, fsdecode, fsencode, open as open_descriptor, write
from os.path import exists, realpath

WRITE_FLAGS = os.O_WRONLY | os.O_RDWR | os.O_CREAT | os.O_TRUNC

# Python's audit events that change a file, each with the arguments that name one.
WRITING_EVENTS = {
    "open": [0],
    "os.chmod": [0],
    "os.chown": [0],
    "os.link": [0, 1],
    "os.mkdir": [0],
    "os.remove": [0],
    "os.removexattr": [0],
    "os.rename": [0, 1],
    "os.rmdir": [0],
    "os.setxattr": [0],
    "os.symlink": [1],
    "os.truncate": [0],
    "os.utime": [0],
    "shutil.rmtree": [0],
    "sqlite3.connect": [0],
}


def start():
    """Takes its settings from the environment, which is how they reach a test's own children."""
    copy = os.environ.get("BREAK_IT_COPY")
    if copy:
        guard_original(os.environ["BREAK_IT_ORIGINAL"], copy)
        if "BREAK_IT_TRACE" in os.environ:
            trace_lines(copy, os.environ["BREAK_IT_TRACE"])


def path_below(folder, path):
    """Returns `path` relative to `folder`, or None if it's somewhere else."""
    full, prefix = realpath(path) + "/", folder.rstrip("/") + "/"
    return full[len(prefix) : -1] if full.startswith(prefix) else None


def twin_in_copy(path, original, copy):
    """Returns the copy's version of a path in the original, or None if there isn't one."""
    below = path_below(original, path)
    if below is not None and exists(f"{copy}/{below}"):
        return f"{copy}/{below}".rstrip("/")
    return None


def guard_original(original, copy):
    """Stops a test that knows the original's full path from changing it, or from running it.

    A test that ran the original would pass whatever was done to the copy.
    """

    def check(event, arguments):
        if event == "exec":
            file = getattr(arguments[0], "co_filename", "")
            if file.startswith("/") and twin_in_copy(file, original, copy):
                raise PermissionError(f"it runs the original {file}, and not the copy")
        elif event in WRITING_EVENTS and (event != "open" or arguments[2] & WRITE_FLAGS):
            for path in (arguments[at] for at in WRITING_EVENTS[event]):
                if not isinstance(path, int) and path_below(original, fsdecode(path)) is not None:
                    raise PermissionError(f"it would change the original {fsdecode(path)}")

    sys.addaudithook(check)


def trace_lines(copy, log):
    """Adds "NUMBER PATH" and a NUL to the log when each line of the copy first runs.

    Nothing is buffered, since a process may fork, or end without cleaning up.
    """

    def record(path, numbers):
        descriptor = open_descriptor(log, os.O_WRONLY | os.O_APPEND | os.O_CREAT, 0o600)
        write(descriptor, b"".join(b"%d %s\0" % (number, fsencode(path)) for number in numbers))
        close(descriptor)

    def tracer_for(path):
        seen = {None}

        def on_line(frame, event, _):
            if event == "line" and frame.f_lineno not in seen:
                seen.add(frame.f_lineno)
                record(path, [frame.f_lineno])
            return on_line

        return on_line

    tracers = {}

    def on_call(frame, _event, _):
        name = frame.f_code.co_filename
        if name not in tracers:
            path = None if name.startswith("<") else path_below(copy, name)
            tracers[name] = tracer_for(path) if path else None
        return tracers[name]

    def make_up_for_lost_trace():
        # A debugger, a coverage tool or a RecursionError turns the trace off. The test may then
        # have run any line of any module that it loaded.
        if sys.gettrace() is on_call:
            return
        for module in list(sys.modules.values()):
            file = getattr(module, "__file__", None)
            path = isinstance(file, str) and file.endswith(".py") and path_below(copy, file)
            if path and exists(file):
                with open(file, "rb") as source:
                    record(path, range(1, len(source.read().splitlines()) + 1))

    atexit.register(make_up_for_lost_trace)
    threading.settrace(on_call)
    sys.settrace(on_call)
