"""Watches a Python process that runs in a copy of the client's project."""
import builtins
import os
import sys

# These are bound now, since a test may replace them with mocks.
from os import PathLike, listdir
from sys import audit

import break_it_trace
from break_it_paths import (
    as_text, exists, is_folder, is_within, join, path_below, real_entry, real_path,
)
from break_it_programs import SETTINGS

__builtins__ = dict(vars(builtins))  # A mock of `open` or `isinstance` won't reach this copy.

WRITE_FLAGS = os.O_WRONLY | os.O_RDWR | os.O_CREAT | os.O_TRUNC
DESCRIPTORS = "/proc/self/fd"

# Python's audit events that change a file. For each file that one names, there's the position of
# its path among the arguments, and that of the dir_fd from which the path starts.
WRITING_EVENTS = {
    "open": [(0, None)],
    "os.chmod": [(0, 2)],
    "os.chown": [(0, 3)],
    "os.link": [(0, 2), (1, 3)],
    "os.mkdir": [(0, 2)],
    "os.remove": [(0, 1)],
    "os.removexattr": [(0, None)],
    "os.rename": [(0, 2), (1, 3)],
    "os.rmdir": [(0, 1)],
    "os.setxattr": [(0, None)],
    "os.symlink": [(1, 2)],
    "os.truncate": [(0, None)],
    "os.utime": [(0, 3)],
    "shutil.rmtree": [(0, None)],
    "socket.bind": [(1, None)],
    "sqlite3.connect": [(0, None)],
    "break_it.make_node": [(0, 1)],
}

# Given a link, these change the link and never what it leads to.
EVENTS_ON_LINKS = {"os.remove", "os.rename"}


def start():
    """Takes its settings from the environment, which is how they reach a test's own children."""
    copy = os.environ.get("BREAK_IT_COPY")
    if copy:
        original = os.environ["BREAK_IT_ORIGINAL"]
        guard_original(original, copy)
        if "BREAK_IT_LOADS" in os.environ:
            import break_it_documents  # Only a command that keeps its results needs it.

            settings = {*SETTINGS, "BREAK_IT_LOADS"} & os.environ.keys()
            break_it_trace.note_loads(copy, os.environ["BREAK_IT_LOADS"], settings)
            log = break_it_trace.Log(os.environ["BREAK_IT_LOADS"])
            break_it_documents.start([copy, original], log)
        if "BREAK_IT_TRACE" in os.environ:
            break_it_trace.start(copy, os.environ["BREAK_IT_TRACE"])


def twin_in_copy(path, original, copy):
    """Returns the copy's version of a path in the original, or None if there isn't one."""
    below = path_below(original, path)
    if below is not None and exists(f"{copy}/{below}"):
        return f"{copy}/{below}".rstrip("/")
    return None


def opens_to_write(mode, flags):
    """Files that are opened in C have only a mode, and those of os.open have only flags."""
    return bool(flags & WRITE_FLAGS or set(mode or "") & set("wax+"))


def written_paths(event, arguments):
    """Yields a path for each file that the event may change."""
    if event == "open" and not opens_to_write(arguments[1], arguments[2]):
        return
    for path_at, folder_at in WRITING_EVENTS[event]:
        path = arguments[path_at]
        if isinstance(path, int):
            path = f"{DESCRIPTORS}/{path}"
        if not isinstance(path, (str, bytes, PathLike)) or "\0" in as_text(path):
            continue  # A socket's address needn't be a file.
        path = as_text(path)

        if event == "sqlite3.connect" and path.startswith("file:"):
            from urllib.parse import unquote, urlsplit  # It's slow to load, and seldom needed.

            path = unquote(urlsplit(path).path)
        if folder_at is not None and arguments[folder_at] not in (None, -1):
            path = join(f"{DESCRIPTORS}/{arguments[folder_at]}", path)
        yield path

        # The event for os.open leaves out its dir_fd, which may be any folder that's open.
        if event == "open" and arguments[1] is None and not path.startswith("/"):
            folders = (f"{DESCRIPTORS}/{number}" for number in listdir(DESCRIPTORS))
            yield from (join(folder, path) for folder in folders if is_folder(folder))


def would_change(original, event, path):
    entry = real_entry(path)
    if is_within(original, entry) or (event == "os.rename" and is_within(entry, original)):
        return True
    return event not in EVENTS_ON_LINKS and is_within(original, real_path(path))


def with_audit_event(make_node):
    """Python raises no event of its own for os.mkfifo or os.mknod."""

    def audited(path, *arguments, dir_fd=None, **named):
        audit("break_it.make_node", path, dir_fd)
        return make_node(path, *arguments, dir_fd=dir_fd, **named)

    os.supports_dir_fd.add(audited)
    return audited


def guard_original(original, copy):
    """Stops a test that knows the original's full path from changing it, or from running it.

    A test that ran the original would pass whatever was done to the copy.
    """

    def check(event, arguments):
        if event == "exec":
            file = getattr(arguments[0], "co_filename", "")
            if file.startswith("/") and twin_in_copy(file, original, copy):
                raise PermissionError(f"it runs the original {file}, and not the copy")
        elif event in WRITING_EVENTS:
            for path in written_paths(event, arguments):
                if would_change(original, event, path):
                    raise PermissionError(f"it would change the original {real_path(path)}")

    sys.addaudithook(check)
    os.mkfifo, os.mknod = with_audit_event(os.mkfifo), with_audit_event(os.mknod)
