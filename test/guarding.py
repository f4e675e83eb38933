#!/usr/bin/env python3
"""Each way that Python has to change a file works in the copy, and is stopped in the original."""
import sys
import unittest

sys.dont_write_bytecode = True
from harness import Case

# `top` is the project's folder, `spare` is an empty one, and `fd` opens a path for reading.
WAYS = {
    "open": "open(f'{top}/new', 'w')",
    "open_to_add": "open(f'{top}/data', 'a')",
    "open_to_update": "open(os.fsencode(f'{top}/data'), 'r+')",
    "open_to_truncate": "os.open(f'{top}/data', os.O_RDONLY | os.O_TRUNC)",
    "open_from_c": "ssl.SSLContext(ssl.PROTOCOL_TLS_CLIENT).keylog_filename = f'{top}/new'",
    "open_in_folder": "os.open('fd.txt', os.O_WRONLY | os.O_CREAT, dir_fd=fd(top))",
    "open_from_above": "os.open('client/new', os.O_CREAT, dir_fd=fd(f'{top}/..'))",
    "open_by_opener": "open('new', 'w', opener=lambda *given: os.open(*given, dir_fd=fd(top)))",
    "open_after_chdir": "os.chdir(top); open('new', 'w')",
    "open_by_link": "os.symlink(f'{top}/data', f'{spare}/link'); open(f'{spare}/link', 'w')",
    "chmod": "os.chmod(f'{top}/data', 0o600)",
    "chmod_in_folder": "os.chmod('data', 0o600, dir_fd=fd(top))",
    "chmod_open_file": "os.fchmod(fd(f'{top}/data'), 0o600)",
    "chown": "os.chown(f'{top}/data', os.getuid(), -1)",
    "chown_in_folder": "os.chown('data', os.getuid(), -1, dir_fd=fd(top))",
    "chown_open_file": "os.fchown(fd(f'{top}/data'), os.getuid(), -1)",
    "chown_link": "os.lchown(f'{top}/way_out', os.getuid(), -1)",
    "link_from": "os.link(f'{top}/data', f'{spare}/new')",
    "link_from_folder": "os.link('data', f'{spare}/new', src_dir_fd=fd(top))",
    "link_to": "os.link(__file__, f'{top}/new')",
    "link_to_folder": "os.link(__file__, 'new', dst_dir_fd=fd(top))",
    "mkdir": "os.mkdir(f'{top}/new')",
    "mkdir_in_folder": "os.mkdir('new', dir_fd=fd(top))",
    "mkfifo": "os.mkfifo(f'{top}/new')",
    "mknod_in_folder": "os.mknod('new', dir_fd=fd(top))",
    "remove": "os.remove(f'{top}/data')",
    "remove_in_folder": "os.unlink('data', dir_fd=fd(top))",
    "remove_link": "os.remove(f'{top}/way_out')",
    "rename_from": "os.rename(f'{top}/data', f'{spare}/new')",
    "rename_from_folder": "os.rename('data', f'{spare}/new', src_dir_fd=fd(top))",
    "rename_to": "os.replace(tempfile.mkstemp()[1], f'{top}/data')",
    "rename_to_folder": "os.replace(tempfile.mkstemp()[1], 'data', dst_dir_fd=fd(top))",
    "rename_top": "os.rename(f'{top}/', f'{spare}/new')",
    "rename_above": "above = os.path.dirname(top); os.rename(above, above + '.moved')",
    "rmdir": "os.rmdir(f'{top}/empty')",
    "rmdir_in_folder": "os.rmdir('empty', dir_fd=fd(top))",
    "rmtree": "shutil.rmtree(f'{top}/empty', ignore_errors=True)",
    "symlink": "os.symlink('data', f'{top}/new')",
    "symlink_in_folder": "os.symlink('data', 'new', dir_fd=fd(top))",
    "truncate": "os.truncate(f'{top}/data', 0)",
    "utime": "os.utime(f'{top}/data')",
    "utime_in_folder": "os.utime('data', dir_fd=fd(top))",
    "utime_open_file": "os.utime(fd(f'{top}/data'))",
    "setxattr": "if_supported(os.setxattr, f'{top}/data', 'user.a', b'')",
    "removexattr": "if_supported(os.removexattr, fd(f'{top}/data'), 'user.a')",
    "socket": "socket.socket(socket.AF_UNIX).bind(f'/proc/self/fd/{fd(top)}/new')",
    "sqlite": "sqlite3.connect(f'{top}/new')",
    "sqlite_uri": "sqlite3.connect(f'file:{top}/new?mode=rwc'.replace('li', '%6ci'), uri=True)",
}

HELPERS = """
import errno, os, shutil, socket, sqlite3, ssl, tempfile, unittest

def fd(path): return os.open(path, os.O_RDONLY)

def if_supported(call, *arguments):
    try:
        call(*arguments)
    except OSError as error:
        if error.errno not in (errno.ENOTSUP, errno.ENODATA):
            raise

def check(way):
    os.symlink("/dev/null", "way_out")
    exec(way, {**globals(), "top": os.getcwd(), "spare": tempfile.mkdtemp()})
    with unittest.TestCase().assertRaisesRegex(PermissionError, "would change the original"):
        exec(way, {**globals(), "top": ORIGINAL, "spare": tempfile.mkdtemp()})
"""


class Guarding(Case):
    def setUp(self):
        super().setUp()
        self.write("app.py", "x = 1")
        self.write("data", "precious")

    def test_every_way_is_stopped(self):
        (self.project / "empty").mkdir()
        (self.project / "way_out").symlink_to("/dev/null")
        tests = "".join(f"def test_{name}(): check({way!r})\n" for name, way in WAYS.items())
        self.write("test_app.py", f"ORIGINAL = '{self.project}'{HELPERS}{tests}")
        self.assertIn(f"{len(WAYS)} tests: {len(WAYS)} reliable", self.report(exit_code=1))

    def test_what_leaves_the_original_alone_is_allowed(self):
        self.write("test_app.py", f"""
            import os, socket, sqlite3, tempfile
            ROOT = "{self.project}"
            def test_reads_in_folder():
                os.open("data", os.O_RDONLY, dir_fd=os.open(ROOT, os.O_RDONLY))
            def test_writes_while_reading():
                with open(ROOT + "/data"):
                    os.open("new", os.O_WRONLY | os.O_CREAT)
            def test_removes_its_own_link():
                with tempfile.TemporaryDirectory() as folder:
                    os.symlink(ROOT + "/data", folder + "/link")
                    os.rename(folder + "/link", folder + "/moved")
            def test_names_no_file():
                socket.socket().bind(("127.0.0.1", 0))
                socket.socket(socket.AF_UNIX).bind(f"\\0break-it-{{os.getpid()}}")
                sqlite3.connect("file::memory:", uri=True)
            def test_sees_the_usual_os():
                assert {{os.mkfifo, os.mknod}} <= os.supports_dir_fd
            """)
        self.assertIn("5 tests: 5 reliable", self.report(exit_code=1))


unittest.main()
