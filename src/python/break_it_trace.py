"""Notes the lines that a test reaches. Where it can't see, it notes all that may have been reached.

Each record in the log is "NUMBER PATH" and a NUL. A star for the number means every line of the
file, and an empty path means every file. Nothing is buffered, since a process may fork, or end
without cleaning up.
"""
import _thread
import atexit
import builtins
import sys
import threading

# These are bound now, since a test may replace them with mocks.
from os import O_APPEND, O_CREAT, O_WRONLY, close, open as open_descriptor, write
from sys import gettrace

from break_it_paths import as_bytes, is_within, path_below, real_entry, real_path
from break_it_programs import may_hide_lines
from break_it_trouble import note_if_disk_failed

__builtins__ = dict(vars(builtins))  # A mock of `open` or `isinstance` won't reach this copy.

HAS_SILENT_LINES = sys.version_info < (3, 10)


def lines_that_may_be_silent(file):
    """Before Python 3.10, a constant condition or a jump may run without showing in the trace."""
    import ast

    def is_constant(condition):
        names = {node.id for node in ast.walk(condition) if isinstance(node, ast.Name)}
        return names <= {"__debug__"}

    try:
        with open(file, "rb") as source:
            tree = ast.parse(source.read())
    except (OSError, SyntaxError, ValueError):
        return []  # Code may be compiled under any name, such as a template's.
    return [
        node.lineno
        for node in ast.walk(tree)
        if isinstance(node, (ast.Break, ast.Continue))
        or (isinstance(node, (ast.If, ast.While, ast.Assert)) and is_constant(node.test))
    ]


class Log:
    def __init__(self, path):
        self.path = path
        self.is_trace_lost = False
        self.unrecorded_files = set()

    def record(self, number, path):
        try:
            descriptor = open_descriptor(self.path, O_WRONLY | O_APPEND | O_CREAT, 0o600)
            unwritten = as_bytes(f"{number} {path}\0")
            while unwritten:  # A disk that fills up takes a part, and only fails the next time.
                unwritten = unwritten[write(descriptor, unwritten) :]
            close(descriptor)
        except OSError as error:
            note_if_disk_failed(error)
            raise

    def note_loaded(self, path):
        self.unrecorded_files.add(path)
        if self.is_trace_lost:
            self.note_lost_trace()

    def note_lost_trace(self):
        """The test may then run any line of any file it loads, even if the trace comes back."""
        self.is_trace_lost = True
        for path in list(self.unrecorded_files):
            self.record("*", path)
            self.unrecorded_files.discard(path)


def note_loads(copy, log_path, settings):
    """Keeps another log, of the files that a run loads. It's quick, so any run can have it.

    Each record has a star for its number, and an empty path means that any file may be loaded.
    """
    log = Log(log_path)

    def on_audit(event, arguments):
        if event == "exec":
            name = getattr(arguments[0], "co_filename", "<")
            # Both a link and what it leads to may be test files.
            for path in () if name.startswith("<") else {real_entry(name), real_path(name)}:
                if path != copy and is_within(copy, path):
                    log.record("*", path[len(copy) + 1 :])
        elif may_hide_lines(event, arguments, settings):
            log.record("*", "")

    sys.addaudithook(on_audit)


def start(copy, log_path):
    log = Log(log_path)

    def path_of(code):
        name = code.co_filename
        return None if name.startswith("<") else path_below(copy, name)

    def tracer_for(path):
        seen = {None}

        def on_line(frame, event, _):
            if event == "line" and frame.f_lineno not in seen:
                log.record(frame.f_lineno, path)
                seen.add(frame.f_lineno)
            return on_line

        return on_line

    tracers = {}

    def on_call(frame, _event, _):
        name = frame.f_code.co_filename
        if name not in tracers:
            path = path_of(frame.f_code)
            tracers[name] = tracer_for(path) if path else None
        return tracers[name]

    def on_audit(event, arguments):
        if event == "exec" and hasattr(arguments[0], "co_filename"):
            path = path_of(arguments[0])
            if path:
                log.note_loaded(path)
            if path and HAS_SILENT_LINES:
                for number in lines_that_may_be_silent(f"{copy}/{path}"):
                    log.record(number, path)
        elif event == "sys.settrace" and gettrace() is on_call:
            log.note_lost_trace()  # A debugger, a coverage tool or a RecursionError is ending it.
        elif may_hide_lines(event, arguments):
            log.record("*", "")

    set_trace, set_threads_trace = sys.settrace, threading.settrace
    start_raw_thread = _thread.start_new_thread

    def set_trace_if_different(tracer):
        if tracer is not gettrace():  # doctest puts back the one that's already there.
            set_trace(tracer)

    def replace_threads_trace(tracer):
        if tracer is not on_call:
            log.note_lost_trace()
        set_threads_trace(tracer)

    def start_untraced_thread(*arguments):
        log.note_lost_trace()
        return start_raw_thread(*arguments)

    def finish():
        # After a RecursionError, there may have been no room on the stack to write to the log.
        if log.is_trace_lost or gettrace() is not on_call:
            log.note_lost_trace()

    sys.settrace, threading.settrace = set_trace_if_different, replace_threads_trace
    _thread.start_new_thread = start_untraced_thread
    atexit.register(finish)
    sys.addaudithook(on_audit)
    set_threads_trace(on_call)
    set_trace(on_call)
