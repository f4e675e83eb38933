"""Tells python.stet when a run has failed for a reason that's no doing of the test or the change.

It starts each run with a file that says so, which has to be blanked before the test begins. The
file is only ever overwritten in place, since that still works on a full disk.
"""
import builtins
from errno import EDQUOT, EIO, ENOSPC, EROFS

# These are bound now, since a test may replace them with mocks.
from os import O_WRONLY, close, fstat, open as open_descriptor, pwrite

from break_it_paths import real_path

__builtins__ = dict(vars(builtins))  # A mock of `open` or `isinstance` won't reach this copy.

PATH = real_path(f"{__file__}/../../trouble")


def open_file():
    return open_descriptor(PATH, O_WRONLY)


def note(descriptor, reason):
    size = fstat(descriptor).st_size
    pwrite(descriptor, reason.encode().ljust(size)[:size], 0)
    close(descriptor)


def clear():
    note(open_file(), "")


def note_if_disk_failed(error):
    """Other errors may be the change's doing, as when it leaks every descriptor."""
    if error.errno in (EDQUOT, EIO, ENOSPC, EROFS):
        note(open_file(), f"it couldn't save its results: {error.strerror}")
