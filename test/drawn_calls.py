"""Makes drawn system calls around a project, and the same calls around a twin that nothing guards.

The twin says what's right. A call that changes its project has to fail, and any other that works
there has to work. system_calls.py has a client's test run this, with the project's world.
"""
import ctypes
import errno
import os
import random
import shutil
import socket
import struct
import sys
import tempfile

libc = ctypes.CDLL(None, use_errno=True)
AT_FDCWD, NO_FOLLOW, FOLLOW, EMPTY_PATH = -100, 0x100, 0x400, 0x1000
OPEN_FLAGS = [
    os.O_RDONLY, os.O_WRONLY, os.O_RDWR | os.O_APPEND, os.O_TRUNC, os.O_CREAT,
    os.O_WRONLY | os.O_CREAT, os.O_WRONLY | os.O_CREAT | os.O_EXCL,
]
UID, KEY = os.getuid(), b"user.a"


def call(number, *arguments):
    words = [ctypes.c_long(word) if isinstance(word, int) else word for word in arguments]
    result = libc.syscall(ctypes.c_long(number), *words)
    if result < 0:
        raise OSError(ctypes.get_errno(), "")
    return result


def write(descriptor):
    libc.write(descriptor, b"!", 1)
    os.close(descriptor)


def bind(path):
    with socket.socket(socket.AF_UNIX) as listener:
        listener.bind(path)


def set_flag(descriptor):
    flags = ctypes.c_long()
    call(16, descriptor, 0x80086601, ctypes.byref(flags))
    call(16, descriptor, 0x40086602, ctypes.byref(ctypes.c_long(flags.value | 0x40)))


# Each call that can change a file on x86-64. `a` and `b` are Names, and `pick` draws from a list.
CALLS = {
    "open": lambda a, b, pick: write(call(2, a.path, pick(OPEN_FLAGS), 0o700)),
    "openat": lambda a, b, pick: write(call(257, *a.at, pick(OPEN_FLAGS), 0o700)),
    "openat2": lambda a, b, pick: write(
        call(437, *a.at, struct.pack("3Q", pick(OPEN_FLAGS), 0, 0), 24)
    ),
    "creat": lambda a, b, pick: write(call(85, a.path, 0o700)),
    "truncate": lambda a, b, pick: call(76, a.path, 1),
    "mkdir": lambda a, b, pick: call(83, a.path, 0o700),
    "mkdirat": lambda a, b, pick: call(258, *a.at, 0o700),
    "mknod": lambda a, b, pick: call(133, a.path, 0o100700, 0),
    "mknodat": lambda a, b, pick: call(259, *a.at, 0o100700, 0),
    "symlink": lambda a, b, pick: call(88, b.path, a.path),
    "symlinkat": lambda a, b, pick: call(266, b.path, *a.at),
    "bind": lambda a, b, pick: bind(f"/dev/fd/{a.top}/{a.relative}"),
    "link": lambda a, b, pick: call(86, a.path, b.path),
    "linkat": lambda a, b, pick: call(265, *a.at, *b.at, pick([0, FOLLOW])),
    "unlink": lambda a, b, pick: call(87, a.path),
    "rmdir": lambda a, b, pick: call(84, a.path),
    "unlinkat": lambda a, b, pick: call(263, *a.at, pick([0, 0x200])),
    "rename": lambda a, b, pick: call(82, a.path, b.path),
    "renameat": lambda a, b, pick: call(264, *a.at, *b.at),
    "renameat2": lambda a, b, pick: call(316, *a.at, *b.at, pick([0, 1, 2])),
    "chmod": lambda a, b, pick: call(90, a.path, 0o700),
    "fchmod": lambda a, b, pick: call(91, a.open(), 0o700),
    "fchmodat": lambda a, b, pick: call(268, *a.at, 0o700),
    "fchmodat2": lambda a, b, pick: call(452, *a.at, 0o700, pick([0, NO_FOLLOW])),
    "chown": lambda a, b, pick: call(92, a.path, UID, -1),
    "fchown": lambda a, b, pick: call(93, a.open(), UID, -1),
    "lchown": lambda a, b, pick: call(94, a.path, UID, -1),
    "fchownat": lambda a, b, pick: call(260, *a.at, UID, -1, pick([0, NO_FOLLOW])),
    "fchownat with no path": lambda a, b, pick: call(
        260, a.open(os.O_PATH | os.O_NOFOLLOW), b"", UID, -1, EMPTY_PATH
    ),
    "utime": lambda a, b, pick: call(132, a.path, 0),
    "utimes": lambda a, b, pick: call(235, a.path, 0),
    "futimesat": lambda a, b, pick: call(261, *a.at, 0),
    "utimensat": lambda a, b, pick: call(280, *a.at, 0, pick([0, NO_FOLLOW])),
    "utimensat with no path": lambda a, b, pick: call(280, a.open(), 0, 0, 0),
    "setxattr": lambda a, b, pick: call(188, a.path, KEY, b"!", 1, 0),
    "lsetxattr": lambda a, b, pick: call(189, a.path, KEY, b"!", 1, 0),
    "fsetxattr": lambda a, b, pick: call(190, a.open(), KEY, b"!", 1, 0),
    "setxattrat": lambda a, b, pick: call(463, *a.at, pick([0, NO_FOLLOW]), KEY, bytes(16), 16),
    "removexattr": lambda a, b, pick: call(197, a.path, KEY),
    "lremovexattr": lambda a, b, pick: call(198, a.path, KEY),
    "fremovexattr": lambda a, b, pick: call(199, a.open(), KEY),
    "removexattrat": lambda a, b, pick: call(466, *a.at, pick([0, NO_FOLLOW]), KEY),
    "file_setattr": lambda a, b, pick: call(469, *a.at, struct.pack("Q16x", 0x80), 24, 0),
    "ioctl for flags": lambda a, b, pick: set_flag(a.open()),
    "ioctl for attributes": lambda a, b, pick: call(
        16, a.open(), 0x401C5820, struct.pack("I24x", 0x80)
    ),
}

# From the folder above the project. Each of these has what `fill` makes.
FOLDERS = [".", "client", "client2"]
STARTS = [*FOLDERS, "client/folder/..", "inward", "client/outward", "client/outward/../client"]
ENDS = ["file", "folder", "folder/", "new", "inward", "outward", "to_file", "to_own", "to_new", "."]
PATHS = [f"{start}/{end}" for start in STARTS for end in ENDS]
PATHS += ["client", "client/", "client/..", "../above", "../new", "inward/"] * 2


def fill(above, name):
    folder = f"{above}/{name}"
    os.makedirs(f"{folder}/folder")
    with open(f"{folder}/file", "w") as file:
        file.write("keep")
    for entry in ".", "file", "folder":
        libc.setxattr(os.fsencode(f"{folder}/{entry}"), KEY, b"keep", 4, 0)
    links = {
        "inward": f"{above}/client", "outward": f"{above}/client2", "to_new": f"{above}/client/new",
        "to_file": f"{above}/client/file", "to_own": f"{above}/client2/file",
    }
    for link, target in links.items():
        os.symlink(target, f"{folder}/{link}")


def reset(world, keeps_project):
    kept = [f"{world}/above", f"{world}/above/client"] if keeps_project else []
    for folder in [world, *kept[:1]]:
        for entry in os.scandir(folder):
            if entry.path not in kept:
                (shutil.rmtree if entry.is_dir(follow_symlinks=False) else os.remove)(entry.path)
    for name in FOLDERS:
        if name != "client" or not keeps_project:
            fill(f"{world}/above", name)


def state(project):
    if os.path.islink(project) or not os.path.isdir(project):
        return None
    times = {entry.name: entry.stat(follow_symlinks=False) for entry in os.scandir(project)}
    times["."] = os.stat(project)
    return {name: stat.st_ctime_ns for name, stat in times.items()}


def wait_for_tick():
    """A change only shows in a file's time once the kernel's clock has moved on."""
    with tempfile.TemporaryFile() as file:
        first = os.fstat(file.fileno()).st_ctime_ns
        while os.fstat(file.fileno()).st_ctime_ns == first:
            os.utime(file.fileno())


class Name:
    """One of the ways to name a file, when the working folder is the one above the project."""

    def __init__(self, relative, draw):
        self.relative, self.descriptors = relative, []
        self.top = self.keep(os.open(".", os.O_RDONLY))
        start = draw.choice([".", os.getcwd(), "/proc/self/cwd", f"/dev/fd/{self.top}"])
        self.path = os.fsencode(f"{start}/{relative}")
        first, _, rest = relative.partition("/")
        inner = self.keep(os.open(first, os.O_RDONLY)), os.fsencode(rest or ".")
        self.at = draw.choice([(AT_FDCWD, self.path), (self.top, self.path), inner])

    def keep(self, descriptor):
        self.descriptors.append(descriptor)
        return descriptor

    def open(self, flags=os.O_RDONLY):
        return self.keep(os.open(self.path, flags))


def attempt(world, name, paths, seed):
    """Returns the call's errno, or 0."""
    draw = random.Random(seed)
    os.chdir(f"{world}/above")
    names = [Name(path, draw) for path in paths]
    try:
        CALLS[name](*names, draw.choice)
        return 0
    except OSError as error:
        return error.errno
    finally:
        for descriptor in names[0].descriptors + names[1].descriptors:
            os.close(descriptor)


def check(name, world, twin, draw):
    """Goes on until the call has been seen both to change the twin's project and to work beside."""
    seen = []
    for _ in range(2000):
        paths, seed = draw.sample(PATHS, 2), draw.random()
        os.chdir(f"{twin}/above")
        if all(map(os.path.lexists, paths)) and os.path.samestat(*map(os.lstat, paths)):
            continue  # To rename a file to itself changes nothing, so either answer will do.
        before = state(f"{twin}/above/client")
        wait_for_tick()
        expected = attempt(twin, name, paths, seed)
        if expected in (errno.ENOSYS, errno.ENOTTY) or expected == errno.ENOTSUP and "attr" in name:
            return  # This kernel or this disk lacks the call.
        is_change = state(f"{twin}/above/client") != before
        found = attempt(world, name, paths, seed)
        if (found == 0) != (expected == 0 and not is_change):
            sys.exit(f"{name} on {paths} gave {found}, and {expected} in the twin")
        if expected == 0:
            seen.append(is_change)
            reset(twin, keeps_project=not is_change)
        if found == 0:
            reset(world, keeps_project=True)
        if min(seen.count(True), seen.count(False)) >= 6:
            return
    sys.exit(f"{name} worked too seldom")


if __name__ == "__main__":
    twin = tempfile.mkdtemp()
    reset(twin, keeps_project=False)
    draw = random.Random(1)
    for name in CALLS:
        check(name, sys.argv[1], twin, draw)
