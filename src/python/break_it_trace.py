"""Notes the lines that a test reaches. Where it can't see, it notes all that may have been reached.

Each record in the log is "NUMBER PATH" and a NUL. A star for the number means every line of the
file, and an empty path means every file. Nothing is buffered, since a process may fork, or end
without cleaning up.
"""
import _thread
import atexit
import builtins
import sys
import threading

# These are bound now, since a test may replace them with mocks.
from os import O_APPEND, O_CREAT, O_WRONLY, PathLike, close, environ, open as open_descriptor, write
from os.path import dirname
from sys import gettrace

from break_it_paths import as_bytes, as_text, path_below, real_path

__builtins__ = dict(vars(builtins))  # A mock of `open` or `isinstance` won't reach this copy.

HELPERS = dirname(real_path(__file__))
HAS_SILENT_LINES = sys.version_info < (3, 10)
SETTINGS = {"BREAK_IT_COPY", "BREAK_IT_ORIGINAL", "BREAK_IT_TRACE"}

# Python's audit events that start a program, with the positions of its command and its variables.
STARTING_EVENTS = {
    "os.exec": (1, 2),
    "os.posix_spawn": (1, 2),
    "os.system": (0, None),
    "subprocess.Popen": (1, 3),
}


def may_be_unwatched(event, arguments):
    """Whether a Python that this program is, or starts, might not load sitecustomize.py."""
    command_at, variables_at = STARTING_EVENTS[event]
    given = None if variables_at is None else arguments[variables_at]
    given = environ if given is None else given
    variables = {as_text(name): as_text(value) for name, value in given.items()}
    import_path = variables.get("PYTHONPATH", "").split(":")
    if HELPERS not in import_path or not SETTINGS <= variables.keys():
        return True

    command = arguments[command_at]
    parts = [command] if isinstance(command, (str, bytes, PathLike)) else command
    line = " ".join(as_text(part) for part in parts)
    if "PYTHONPATH" in line or "env -" in line:
        return True
    return "python" in line and any(is_isolating_option(word) for word in line.split())


def is_isolating_option(word):
    return word.startswith("-") and word[1:].isalpha() and any(flag in word for flag in "EIS")


def lines_that_may_be_silent(file):
    """Before Python 3.10, a constant condition or a jump may run without showing in the trace."""
    import ast

    def is_constant(condition):
        names = {node.id for node in ast.walk(condition) if isinstance(node, ast.Name)}
        return names <= {"__debug__"}

    try:
        with open(file, "rb") as source:
            tree = ast.parse(source.read())
    except (OSError, SyntaxError, ValueError):
        return []  # Code may be compiled under any name, such as a template's.
    return [
        node.lineno
        for node in ast.walk(tree)
        if isinstance(node, (ast.Break, ast.Continue))
        or (isinstance(node, (ast.If, ast.While, ast.Assert)) and is_constant(node.test))
    ]


class Log:
    def __init__(self, path):
        self.path = path
        self.is_trace_lost = False
        self.unrecorded_files = set()

    def record(self, number, path):
        descriptor = open_descriptor(self.path, O_WRONLY | O_APPEND | O_CREAT, 0o600)
        write(descriptor, as_bytes(f"{number} {path}\0"))
        close(descriptor)

    def note_loaded(self, path):
        self.unrecorded_files.add(path)
        if self.is_trace_lost:
            self.note_lost_trace()

    def note_lost_trace(self):
        """The test may then run any line of any file it loads, even if the trace comes back."""
        self.is_trace_lost = True
        for path in list(self.unrecorded_files):
            self.record("*", path)
            self.unrecorded_files.discard(path)


def start(copy, log_path):
    log = Log(log_path)

    def path_of(code):
        name = code.co_filename
        return None if name.startswith("<") else path_below(copy, name)

    def tracer_for(path):
        seen = {None}

        def on_line(frame, event, _):
            if event == "line" and frame.f_lineno not in seen:
                log.record(frame.f_lineno, path)
                seen.add(frame.f_lineno)
            return on_line

        return on_line

    tracers = {}

    def on_call(frame, _event, _):
        name = frame.f_code.co_filename
        if name not in tracers:
            path = path_of(frame.f_code)
            tracers[name] = tracer_for(path) if path else None
        return tracers[name]

    def on_audit(event, arguments):
        if event == "exec" and hasattr(arguments[0], "co_filename"):
            path = path_of(arguments[0])
            if path:
                log.note_loaded(path)
            if path and HAS_SILENT_LINES:
                for number in lines_that_may_be_silent(f"{copy}/{path}"):
                    log.record(number, path)
        elif event == "sys.settrace" and gettrace() is on_call:
            log.note_lost_trace()  # A debugger, a coverage tool or a RecursionError is ending it.
        elif event in STARTING_EVENTS and may_be_unwatched(event, arguments):
            log.record("*", "")

    set_trace, set_threads_trace = sys.settrace, threading.settrace
    start_raw_thread = _thread.start_new_thread

    def set_trace_if_different(tracer):
        if tracer is not gettrace():  # doctest puts back the one that's already there.
            set_trace(tracer)

    def replace_threads_trace(tracer):
        if tracer is not on_call:
            log.note_lost_trace()
        set_threads_trace(tracer)

    def start_untraced_thread(*arguments):
        log.note_lost_trace()
        return start_raw_thread(*arguments)

    def finish():
        # After a RecursionError, there may have been no room on the stack to write to the log.
        if log.is_trace_lost or gettrace() is not on_call:
            log.note_lost_trace()

    sys.settrace, threading.settrace = set_trace_if_different, replace_threads_trace
    _thread.start_new_thread = start_untraced_thread
    atexit.register(finish)
    sys.addaudithook(on_audit)
    set_threads_trace(on_call)
    set_trace(on_call)
