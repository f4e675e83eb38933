"""Path functions for code that runs in the middle of a test, where anything may be a mock.

Those of os.path won't do even if they're bound early, since they look up their helpers as they run.
"""
import builtins
import sys
from os import F_OK, access, fspath, getcwd, readlink

__builtins__ = dict(vars(builtins))  # A mock of `open` or `isinstance` won't reach this copy.

ENCODING = sys.getfilesystemencoding(), sys.getfilesystemencodeerrors()
MAX_LINKS = 40  # Linux gives up on a path after this many.


def as_text(path):
    path = fspath(path)
    return path if isinstance(path, str) else path.decode(*ENCODING)


def as_bytes(text):
    return text.encode(*ENCODING)


def exists(path):
    return access(path, F_OK)


def is_folder(path):
    return exists(path + "/")


def join(folder, path):
    return path if path.startswith("/") else f"{folder.rstrip('/')}/{path}"


def link_target(path):
    try:
        return readlink(path)
    except OSError:
        return None


def real_path(path, link_target=link_target):
    """Returns the full path, with no link in it. The file needn't exist."""
    resolved = "" if path.startswith("/") else getcwd().rstrip("/")
    names, links = path.split("/")[::-1], 0
    while names:
        name = names.pop()
        if name == "..":
            resolved = resolved.rpartition("/")[0]
        elif name not in ("", "."):
            target = link_target(f"{resolved}/{name}") if links < MAX_LINKS else None
            if target is None:
                resolved += "/" + name
            else:
                links += 1
                resolved = "" if target.startswith("/") else resolved
                names += target.split("/")[::-1]
    return resolved or "/"


def real_entry(path, link_target=link_target):
    """Like `real_path`, but a link at the end isn't followed."""
    folder, slash, name = path.rpartition("/")
    if name in ("", ".", ".."):
        return real_path(path, link_target)
    return join(real_path(folder + slash, link_target), name)


def is_within(folder, resolved):
    return (resolved + "/").startswith(folder.rstrip("/") + "/")


def path_below(folder, path):
    """Returns `path` relative to `folder`, or None if it's somewhere else."""
    resolved = real_path(path)
    return resolved[len(folder.rstrip("/")) + 1 :] if is_within(folder, resolved) else None
