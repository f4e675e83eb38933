"""Tells whether a program that a test starts may run the project's code where no trace sees it."""
import builtins

# These are bound now, since a test may replace them with mocks.
from io import FileIO
from os import X_OK, PathLike, access, defpath, environ
from os.path import dirname

from break_it_paths import as_text, exists, is_folder, join, real_path

__builtins__ = dict(vars(builtins))  # A mock of `open` or `isinstance` won't reach this copy.

HELPERS = dirname(real_path(__file__))
SETTINGS = {"BREAK_IT_COPY", "BREAK_IT_ORIGINAL", "BREAK_IT_TRACE"}
SHELLS = set("sh ash bash rbash dash ksh mksh oksh yash posh zsh csh tcsh fish nu pwsh".split())
OTHER_INTERPRETERS = set("perl ruby node nodejs php lua tclsh Rscript".split())
MAX_FIRST_LINE = 256  # Linux reads no more of a script.

# Python's audit events that start a program. Each begins with its file and its command, and this
# is the position of its variables.
STARTING_EVENTS = {"os.exec": 2, "os.posix_spawn": 2, "subprocess.Popen": 3}


def may_hide_lines(event, arguments, settings=SETTINGS):
    """`settings` names the variables that a Python needs in order to be watched."""
    if event == "os.system" or (event == "ctypes.dlsym" and arguments[1] in ("system", "popen")):
        return True  # These always start a shell.
    if event not in STARTING_EVENTS:
        return False

    program, command, given = arguments[0], arguments[1], arguments[STARTING_EVENTS[event]]
    given = environ if given is None else given
    variables = {as_text(name): as_text(value) for name, value in given.items()}
    words = words_of(command)
    if may_be_unwatched(" ".join(words), variables, settings):
        return True

    is_popen = event == "subprocess.Popen"
    folder = as_text(arguments[2] or ".") if is_popen else "."
    file = find_program(program, folder, (variables if is_popen else environ).get("PATH", defpath))
    return file is not None and is_shell_or_script(file, [join(folder, word) for word in words[1:]])


def words_of(command):
    parts = [command] if isinstance(command, (str, bytes, PathLike)) else command
    return [as_text(part) for part in parts]


def may_be_unwatched(line, variables, settings):
    """Whether a Python that this command is, or starts, might not load sitecustomize.py."""
    import_path = variables.get("PYTHONPATH", "").split(":")
    if HELPERS not in import_path or not settings <= variables.keys():
        return True
    if "PYTHONPATH" in line or "env -" in line:
        return True
    return "python" in line and any(is_isolating_option(word) for word in line.split())


def is_isolating_option(word):
    return word.startswith("-") and word[1:].isalpha() and any(flag in word for flag in "EIS")


def find_program(program, folder, search_path):
    name = f"/proc/self/fd/{program}" if isinstance(program, int) else as_text(program)
    places = ["."] if "/" in name else [*search_path.split(":"), "."]
    files = (join(folder, join(place or ".", name)) for place in places)
    return next((file for file in files if access(file, X_OK) and not is_folder(file)), None)


def is_shell_or_script(file, operands):
    """A script doesn't count if its first line names a Python that will be watched."""
    names = {program_name(file), program_name(real_path(file))}
    if names & SHELLS or (names & OTHER_INTERPRETERS and any(map(exists, operands))):
        return True

    line = first_line(file)
    if not line.startswith("#!"):
        return False
    words = line[2:].split()
    if words and program_name(words[0]) == "env":
        words = words[2:] if words[1:2] == ["-S"] else words[1:]
    is_python = bool(words) and program_name(words[0]).startswith(("python", "pypy"))
    return not is_python or any(is_isolating_option(word) for word in words)


def program_name(path):
    """Leaves out a version, as in ksh93."""
    return path.rpartition("/")[2].rstrip("0123456789.-")


def first_line(file):
    try:
        with FileIO(file) as program:
            return as_text(program.read(MAX_FIRST_LINE).partition(b"\n")[0])
    except OSError:
        return ""  # A script that can't be read can't be run either.
