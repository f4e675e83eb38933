"""Knows the system calls that can change a file, and which uses of them would change the original.

Each rule returns the errno with which the call has to fail, or 0 if it may go ahead.
"""
import errno
import os
import stat
import struct

from break_it_paths import is_within, join, link_target, real_entry, real_path

AT_FDCWD, AT_SYMLINK_NOFOLLOW, AT_SYMLINK_FOLLOW = -100, 0x100, 0x400
AF_UNIX, PATH_MAX, RESOLVE_IN_ROOT = 1, 4096, 0x10
FS_IOC_SETFLAGS, FS_IOC_FSSETXATTR = 0x40086602, 0x401C5820
WRITE_FLAGS = os.O_WRONLY | os.O_RDWR | os.O_TRUNC


def status(path):
    try:
        return os.lstat(path)
    except OSError:
        return None


def identity(found):
    return found and (found.st_dev, found.st_ino)


class Original:
    """Its methods take full paths that have no link in them, unless it's at the end."""

    def __init__(self, top):
        self.top = top
        self.files = None

    def has_entry(self, path):
        return is_within(self.top, path)

    def has_file(self, path):
        """A hard link somewhere else may be another name for one of its files."""
        if self.has_entry(path):
            return True
        found = status(path)
        if not found or found.st_nlink < 2 or stat.S_ISDIR(found.st_mode):
            return False
        if self.files is None:
            paths = (join(folder, name) for folder, _, names in os.walk(self.top) for name in names)
            self.files = {identity(status(file)) for file in paths}
        return identity(found) in self.files

    def would_move(self, path):
        return self.has_entry(path) or is_within(path, self.top)


class Caller:
    """A thread that's waiting in a system call."""

    def __init__(self, thread, memory):
        self.folder = f"/proc/{thread}"
        self.thread, self.memory = thread, memory

    def read(self, address, size):
        return os.pread(self.memory, size, address)

    def text(self, address):
        return os.fsdecode(self.read(address, PATH_MAX).partition(b"\0")[0]) if address else ""

    def link_target(self, path):
        return self.folder if path in ("/proc/self", "/proc/thread-self") else link_target(path)

    def resolve(self, folder, path, follows):
        """`folder` is a descriptor. If `path` is empty, that's the file itself."""
        if not path.startswith("/"):
            [folder] = struct.unpack("i", struct.pack("I", folder & 0xFFFFFFFF))
            link = f"{self.folder}/cwd" if folder == AT_FDCWD else f"{self.folder}/fd/{folder}"
            start = join(self.folder, link_target(link) or link)  # A pipe's has no slash.
            if not path:
                return start
            path = join(start, path)
        return (real_path if follows else real_entry)(path, self.link_target)

    def file(self, folder, address, follows):
        return self.resolve(folder, self.text(address), follows)


def refuse_if(would_change):
    return errno.EROFS if would_change else 0


def opens(original, caller, path, folder=AT_FDCWD, flags=os.O_WRONLY):
    file = caller.file(folder, path, follows=True)
    return refuse_if(original.has_file(file) and (flags & WRITE_FLAGS or not status(file)))


def opens_with_options(original, caller, folder, path, options):
    flags, _, resolve = struct.unpack("3Q", caller.read(options, 24).ljust(24))
    if not flags & (WRITE_FLAGS | os.O_CREAT):
        return 0
    if resolve & RESOLVE_IN_ROOT:
        return errno.ENOSYS  # We can't follow that, and a program has to cope with older kernels.
    return opens(original, caller, path, folder, flags)


def makes(original, caller, path, folder=AT_FDCWD):
    entry = caller.file(folder, path, follows=False)
    if not original.has_entry(entry):
        return 0
    return errno.EEXIST if status(entry) else errno.EROFS  # `mkdir -p` accepts the first.


def removes(original, caller, path, folder=AT_FDCWD):
    entry = caller.file(folder, path, follows=False)
    if not original.has_entry(entry):
        return 0
    return errno.EROFS if status(entry) else errno.ENOENT  # `rm -f` accepts the second.


def renames(original, caller, path, new_path, folder=AT_FDCWD, new_folder=AT_FDCWD):
    names = [(folder, path), (new_folder, new_path)]
    return refuse_if(any(original.would_move(caller.file(*name, follows=False)) for name in names))


def links(original, caller, path, new_path, folder=AT_FDCWD, new_folder=AT_FDCWD, flags=0):
    file = caller.file(folder, path, follows=flags & AT_SYMLINK_FOLLOW)
    return refuse_if(original.has_file(file)) or makes(original, caller, new_path, new_folder)


def alters(original, caller, path=0, folder=AT_FDCWD, flags=0):
    file = caller.file(folder, path, follows=not flags & AT_SYMLINK_NOFOLLOW)
    return refuse_if(original.has_file(file))


def alters_link(original, caller, path):
    return alters(original, caller, path, flags=AT_SYMLINK_NOFOLLOW)


def binds(original, caller, address, size):
    name = caller.read(address, min(size & 0xFFFFFFFF, PATH_MAX))
    path = os.fsdecode(name[2:].partition(b"\0")[0])
    if name[:2] != struct.pack("H", AF_UNIX) or not path:
        return 0
    return refuse_if(original.has_entry(caller.resolve(AT_FDCWD, path, follows=False)))


# A call's number on x86-64 and on ARM64, its rule, and its arguments as far as the rule needs them.
# Those that need a file to be open for writing aren't here, since none of the original's can be.
CALLS = {
    "open": (2, None, opens, "path flags"),
    "openat": (257, 56, opens, "folder path flags"),
    "openat2": (437, 437, opens_with_options, "folder path options"),
    "creat": (85, None, opens, "path"),
    "mkdir": (83, None, makes, "path"),
    "mkdirat": (258, 34, makes, "folder path"),
    "mknod": (133, None, makes, "path"),
    "mknodat": (259, 33, makes, "folder path"),
    "symlink": (88, None, makes, "_ path"),
    "symlinkat": (266, 36, makes, "_ folder path"),
    "bind": (49, 200, binds, "_ address size"),
    "link": (86, None, links, "path new_path"),
    "linkat": (265, 37, links, "folder path new_folder new_path flags"),
    "unlink": (87, None, removes, "path"),
    "rmdir": (84, None, removes, "path"),
    "unlinkat": (263, 35, removes, "folder path"),
    "rename": (82, None, renames, "path new_path"),
    "renameat": (264, 38, renames, "folder path new_folder new_path"),
    "renameat2": (316, 276, renames, "folder path new_folder new_path"),
    "truncate": (76, 45, alters, "path"),
    "chmod": (90, None, alters, "path"),
    "fchmod": (91, 52, alters, "folder"),
    "fchmodat": (268, 53, alters, "folder path"),
    "fchmodat2": (452, 452, alters, "folder path _ flags"),
    "chown": (92, None, alters, "path"),
    "fchown": (93, 55, alters, "folder"),
    "lchown": (94, None, alters_link, "path"),
    "fchownat": (260, 54, alters, "folder path _ _ flags"),
    "utime": (132, None, alters, "path"),
    "utimes": (235, None, alters, "path"),
    "futimesat": (261, None, alters, "folder path"),
    "utimensat": (280, 88, alters, "folder path _ flags"),
    "setxattr": (188, 5, alters, "path"),
    "lsetxattr": (189, 6, alters_link, "path"),
    "fsetxattr": (190, 7, alters, "folder"),
    "setxattrat": (463, 463, alters, "folder path flags"),
    "removexattr": (197, 14, alters, "path"),
    "lremovexattr": (198, 15, alters_link, "path"),
    "fremovexattr": (199, 16, alters, "folder"),
    "removexattrat": (466, 466, alters, "folder path flags"),
    "file_setattr": (469, 469, alters, "folder path _ _ flags"),
    "ioctl": (16, 29, alters, "folder"),
}

# Linux has added no call up to this one that belongs in the table and isn't there.
LAST_KNOWN_CALL = 469


def judge(name, original, thread, arguments):
    *_, rule, parameters = CALLS[name]
    named = {key: value for key, value in zip(parameters.split(), arguments) if key != "_"}
    try:
        memory = os.open(f"/proc/{thread}/mem", os.O_RDONLY)
    except OSError:
        return errno.EACCES  # A call that can't be seen can't be allowed.
    try:
        return rule(original, Caller(thread, memory), **named)
    except (OSError, OverflowError):
        return errno.EFAULT
    finally:
        os.close(memory)
