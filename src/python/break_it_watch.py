"""Watches a Python process that runs in a copy of the client's project."""
import atexit
import os
import sys
import threading

# These are bound now, since a test may replace them with mocks.
from os import close, fsencode, open as open_descriptor, write
from os.path import exists, realpath


def start():
    """Takes its settings from the environment, which is how they reach a test's own children."""
    if "BREAK_IT_TRACE" in os.environ:
        trace_lines(os.environ["BREAK_IT_COPY"], os.environ["BREAK_IT_TRACE"])


def path_below(folder, path):
    """Returns `path` relative to `folder`, or None if it's somewhere else."""
    full, prefix = realpath(path) + "/", folder.rstrip("/") + "/"
    return full[len(prefix) : -1] if full.startswith(prefix) else None


def twin_in_copy(path, original, copy):
    """Returns the copy's version of a path in the original, or None if there isn't one."""
    below = path_below(original, path)
    if below is not None and exists(f"{copy}/{below}"):
        return f"{copy}/{below}".rstrip("/")
    return None


def trace_lines(copy, log):
    """Adds "NUMBER PATH" and a NUL to the log when each line of the copy first runs.

    Nothing is buffered, since a process may fork, or end without cleaning up.
    """

    def record(path, numbers):
        descriptor = open_descriptor(log, os.O_WRONLY | os.O_APPEND | os.O_CREAT, 0o600)
        write(descriptor, b"".join(b"%d %s\0" % (number, fsencode(path)) for number in numbers))
        close(descriptor)

    def tracer_for(path):
        seen = {None}

        def on_line(frame, event, _):
            if event == "line" and frame.f_lineno not in seen:
                seen.add(frame.f_lineno)
                record(path, [frame.f_lineno])
            return on_line

        return on_line

    tracers = {}

    def on_call(frame, _event, _):
        name = frame.f_code.co_filename
        if name not in tracers:
            path = path_below(copy, name)
            tracers[name] = path and tracer_for(path) or None
        return tracers[name]

    def make_up_for_lost_trace():
        # A debugger, a coverage tool or a RecursionError turns the trace off. The test may then
        # have run any line of any module that it loaded.
        if sys.gettrace() is on_call:
            return
        for module in list(sys.modules.values()):
            file = getattr(module, "__file__", None)
            path = isinstance(file, str) and file.endswith(".py") and path_below(copy, file)
            if path and exists(file):
                with open(file, "rb") as source:
                    record(path, range(1, len(source.read().splitlines()) + 1))

    atexit.register(make_up_for_lost_trace)
    threading.settrace(on_call)
    sys.settrace(on_call)
