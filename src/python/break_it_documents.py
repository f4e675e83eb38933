"""Notes the documents that a run uses, since editing one of those may change its result.

Each record has a question mark for its number. Its path is a document's, which needn't exist, or
else that of a folder that was listed, with a slash after it.
"""
import builtins
import os
import sys

# These are bound now, since a test may replace them with mocks.
from functools import update_wrapper
from os import PathLike
from sys import _getframe, audit

from break_it_paths import as_text, join, link_target, path_below
from break_it_programs import STARTING_EVENTS, words_of

__builtins__ = dict(vars(builtins))  # A mock of `open` or `isinstance` won't reach this copy.

ENDINGS = (".md", ".rst", ".swp", "~")  # These are the same as in ../documents.stet.

# Python's audit events that begin with the path of a file that's used, or of a folder that's listed.
USING_EVENTS = {"open", "os.link", "os.remove", "os.rename"}
LISTING_EVENTS = {"os.listdir", "os.scandir"}

# These packages look at a folder or a file for whoever calls them.
GO_BETWEENS = {__name__, "genericpath", "glob", "os", "pathlib", "posixpath"}

# These look through whole folders, but only for modules and tests.
FINDERS = {
    "_frozen_importlib_external", "_pytest", "importlib", "importlib_metadata", "pkg_resources",
    "pkgutil", "py", "unittest",
}


def is_asked_by_finder():
    frame = _getframe()
    while frame:
        package = str(frame.f_globals.get("__name__")).partition(".")[0]
        if package not in GO_BETWEENS:
            return package in FINDERS
        frame = frame.f_back
    return False


def may_be_document(path):
    return path.endswith(ENDINGS) or link_target(path) is not None


def files_in(event, arguments):
    """Returns the paths that the event may use. What another program opens can't be seen."""
    if event in STARTING_EVENTS:
        folder = as_text(arguments[2] or ".") if event == "subprocess.Popen" else "."
        return [join(folder, word.rpartition("=")[2]) for word in words_of(arguments[1])]
    if event in USING_EVENTS or (event == "break_it.look" and not is_asked_by_finder()):
        return [as_text(arguments[0])] if isinstance(arguments[0], (str, bytes, PathLike)) else []
    return []


def used_below(tops, event, arguments):
    """Yields what's to be recorded for the event."""
    if event in LISTING_EVENTS and not is_asked_by_finder():
        given = "." if arguments[0] is None else arguments[0]
        folder = f"/proc/self/fd/{given}" if isinstance(given, int) else as_text(given)
        belows = (path_below(top, folder) for top in tops)
        yield from (below + "/" for below in belows if below is not None)
    for file in filter(may_be_document, files_in(event, arguments)):
        belows = (path_below(top, file) for top in tops)
        yield from (below for below in belows if below and below.endswith(ENDINGS))


class Looking:
    """Stands in for a function such as os.stat, for which Python raises no event.

    It isn't a function itself, since a class that keeps one, as old pathlib does, would bind it.
    """

    def __init__(self, look):
        update_wrapper(self, look)
        for feature in "dir_fd", "effective_ids", "fd", "follow_symlinks":
            supporting = getattr(os, f"supports_{feature}")
            if look in supporting:
                supporting.add(self)

    def __call__(self, path, *arguments, **named):
        if isinstance(path, (str, bytes, PathLike)) and as_text(path).endswith(ENDINGS):
            audit("break_it.look", path)
        return self.__wrapped__(path, *arguments, **named)


def start(tops, log):
    """`tops` are the copy and the original, since a test may read a document in either."""
    events = {"break_it.look", *USING_EVENTS, *LISTING_EVENTS, *STARTING_EVENTS}
    recorded = set()

    def on_audit(event, arguments):
        if event not in events:
            return
        try:
            paths = set(used_below(tops, event, arguments)) - recorded
        except (FileNotFoundError, ValueError):
            return  # The working folder is gone, or no file can have that name.
        for path in paths:
            log.record("?", path)
            recorded.add(path)

    sys.addaudithook(on_audit)
    os.access, os.lstat, os.stat = map(Looking, (os.access, os.lstat, os.stat))
