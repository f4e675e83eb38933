#!/usr/bin/env python3
"""The watcher's own path functions agree with Python's, on drawn trees of folders and links."""
import os
import random
import sys
import tempfile
import unittest

sys.dont_write_bytecode = True
sys.path.insert(0, os.path.join(os.path.dirname(__file__), "../src/python"))
import break_it_paths as paths


class Paths(unittest.TestCase):
    def setUp(self):
        self.addCleanup(os.chdir, os.getcwd())
        self.place = os.getcwd()

    def test_drawn_paths(self):
        draw = random.Random(1)
        for _ in range(200):
            top = tempfile.mkdtemp(dir=self.place)
            os.chdir(top)
            os.makedirs("a/b")
            open("b", "w").close()
            names = ["a", "b", "missing", ".", "..", ""]

            def drawn_path():
                return draw.choice(["./", "a/", f"{top}/"]) + "/".join(draw.choices(names, k=3))

            # A link only names those that came before it, so there's no circle.
            for link in "xyz":
                os.symlink(drawn_path(), draw.choice(["", "a/", "a/b/"]) + link)
                names.append(link)
            for path in ["", "/", "/..", "x", *(drawn_path() for _ in range(50))]:
                self.assertEqual(paths.real_path(path), os.path.realpath(path), path)
                if path:
                    self.assertEqual(paths.is_folder(path), os.path.isdir(path), path)

    def test_a_circle_of_links(self):
        os.symlink("circle", "circle")
        self.assertEqual(paths.real_path("circle"), os.path.realpath("circle"))


unittest.main()
