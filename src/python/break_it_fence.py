"""Has the kernel keep a test, and all that it starts, from changing the original.

A seccomp filter holds up each system call that may change a file, until a process that stays
behind as the test's parent has judged it. Landlock won't do, since it can't allow a new file beside
a folder that it protects, and many machines give an ordinary user no mounts of their own.
"""
import contextlib
import ctypes
import errno
import fcntl
import os
import signal
import struct
import sys
import threading

import break_it_calls as calls
import break_it_trouble

# The column in the table of calls, the audit code, and the numbers of seccomp and prctl.
MACHINES = {"x86_64": (0, 0xC000003E, 317, 157), "aarch64": (1, 0xC00000B7, 277, 167)}
IO_URING_SETUP = 425

PR_SET_DUMPABLE, PR_SET_CHILD_SUBREAPER, PR_SET_NO_NEW_PRIVS = 4, 36, 38
SET_MODE_FILTER, NEW_LISTENER, WAIT_KILLABLE = 1, 1 << 3, 1 << 5
NOTIF_RECV, NOTIF_SEND, CONTINUE = 0xC0502100, 0xC0182101, 1
NOTIF_SET_FLAGS, SYNC_WAKE_UP = 0x40082104, 1
NOTIFICATION, RESPONSE = struct.Struct("QIIiIQ6Q"), struct.Struct("QqiI")

# A filter's instructions, its answers, and where it finds each part of a call.
LOAD, RETURN, EQUALS, EXCEEDS, HAS_ANY = 0x20, 0x06, 0x15, 0x25, 0x45
ALLOW, ASK, FAIL = 0x7FFF0000, 0x7FC00000, 0x00050000
NUMBER, ARCHITECTURE, ARGUMENTS = 0, 4, range(16, 64, 8)


def filter_rules(architecture, prctl, names):
    """Yields pairs of conditions and an answer. The first whose conditions all hold applies."""
    native = ARCHITECTURE, EQUALS, architecture

    # What the table can't judge is made to look as if this kernel lacked it.
    yield [(NUMBER, EXCEEDS, calls.LAST_KNOWN_CALL)], FAIL | errno.ENOSYS
    yield [(NUMBER, EQUALS, IO_URING_SETUP)], FAIL | errno.ENOSYS

    # A program such as ssh-agent would hide its memory, and so could then write nowhere.
    hides = [(NUMBER, EQUALS, prctl), (ARGUMENTS[0], EQUALS, PR_SET_DUMPABLE)]
    yield [native, *hides, (ARGUMENTS[1], EQUALS, 0)], FAIL | 0

    for number, name in names.items():
        call = [native, (NUMBER, EQUALS, number)]
        if name in ("open", "openat"):
            flags = ARGUMENTS[1 if name == "open" else 2]
            yield [*call, (flags, HAS_ANY, calls.WRITE_FLAGS | os.O_CREAT)], ASK
        elif name == "ioctl":
            for request in calls.FS_IOC_SETFLAGS, calls.FS_IOC_FSSETXATTR:
                yield [*call, (ARGUMENTS[1], EQUALS, request)], ASK
        else:
            yield call, ASK

    yield [native], ALLOW
    yield [], FAIL | errno.ENOSYS  # A 32-bit program's calls have other numbers.


def compile_filter(rules):
    for conditions, answer in rules:
        for done, (offset, test, value) in enumerate(conditions):
            to_next_rule = 2 * (len(conditions) - done) - 1
            yield struct.pack("HBBI", LOAD, 0, 0, offset)
            yield struct.pack("HBBI", test, 0, to_next_rule, value)
        yield struct.pack("HBBI", RETURN, 0, 0, answer)


def system_call(*arguments):
    words = [ctypes.c_long(word) if isinstance(word, int) else word for word in arguments]
    result = ctypes.CDLL(None, use_errno=True).syscall(*words)
    if result < 0:
        raise OSError(ctypes.get_errno(), os.strerror(ctypes.get_errno()))
    return result


def install_filter(seccomp, rules):
    """Returns the descriptor on which the calls that are held up arrive."""
    instructions = list(compile_filter(rules))
    code = ctypes.create_string_buffer(b"".join(instructions))
    program = struct.pack("HP", len(instructions), ctypes.addressof(code))
    try:
        return system_call(seccomp, SET_MODE_FILTER, NEW_LISTENER | WAIT_KILLABLE, program)
    except OSError:  # Before Linux 5.19, a signal can interrupt a call all the time that it's held.
        return system_call(seccomp, SET_MODE_FILTER, NEW_LISTENER, program)


def turn_off_core_dumps():
    """The kernel writes one with no system call, in a working folder that may be the original."""
    import resource

    resource.setrlimit(resource.RLIMIT_CORE, (0, resource.getrlimit(resource.RLIMIT_CORE)[1]))
    del sys.modules["resource"]  # It would hide a client's module of that name.


def enter(original):
    """Returns in a new process that's inside the fence. This one ends when that does, as it did."""
    machine = os.uname().machine
    if machine not in MACHINES or sys.maxsize < 1 << 32:
        raise OSError("it takes a 64-bit Python, on x86-64 or ARM64")
    column, architecture, seccomp, prctl = MACHINES[machine]
    names = {call[column]: name for name, call in calls.CALLS.items() if call[column] is not None}

    turn_off_core_dumps()

    # Often only an ancestor may read a process's memory, so orphans have to come to us.
    for option in PR_SET_CHILD_SUBREAPER, PR_SET_NO_NEW_PRIVS:
        system_call(prctl, option, 1, 0, 0, 0)
    trouble = break_it_trouble.open_file()
    listener = install_filter(seccomp, filter_rules(architecture, prctl, names))
    test = os.fork()
    if test == 0:
        os.close(listener)
        os.close(trouble)
        os.setpgid(0, 0)  # The test may signal its own group.
        return

    # The filter holds this process too, so from here on it mustn't open a file to write.
    work = listener, names, calls.Original(original), trouble
    threading.Thread(target=answer_calls, args=work, daemon=True).start()
    end_like(test)


def answer_calls(listener, names, original, trouble):
    with contextlib.suppress(OSError):  # It's only for speed, and needs Linux 6.6.
        fcntl.ioctl(listener, NOTIF_SET_FLAGS, SYNC_WAKE_UP)
    try:
        while True:
            answer_call(listener, names, original)
    except Exception as error:
        break_it_trouble.note(trouble, f"its fence failed: {error!r}")
    finally:
        os._exit(1)  # Each call that's held up then fails.


def answer_call(listener, names, original):
    notification = bytearray(NOTIFICATION.size)
    try:
        fcntl.ioctl(listener, NOTIF_RECV, notification)
        key, thread, _, number, _, _, *arguments = NOTIFICATION.unpack(notification)
        error = calls.judge(names[number], original, thread, arguments)
        fcntl.ioctl(listener, NOTIF_SEND, RESPONSE.pack(key, 0, -error, 0 if error else CONTINUE))
    except (FileNotFoundError, InterruptedError):
        pass  # A signal came first.


def end_like(child):
    ended = None
    while ended != child:
        ended, status = os.wait()
    if os.WIFEXITED(status):
        os._exit(os.WEXITSTATUS(status))

    number = os.WTERMSIG(status)
    if signal.getsignal(number) != signal.SIG_DFL:
        signal.signal(number, signal.SIG_DFL)
    os.kill(os.getpid(), number)
    os._exit(128 + number)


def try_out(scratch):
    """Raises an error unless a fence works on this machine."""
    fenced = os.path.join(scratch, "fenced")
    os.mkdir(fenced)
    enter(fenced)
    os.mkdir(os.path.join(scratch, "beside"))
    try:
        os.mkdir(os.path.join(fenced, "inside"))
    except OSError:
        return
    raise OSError("the kernel let a change through")
