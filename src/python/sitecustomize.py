"""Python imports this as it starts, so the processes that a test starts are watched too."""
import importlib.machinery
import importlib.util
import os
import sys

import break_it_watch

break_it_watch.start()

# This file hides the system's or the client's own sitecustomize, which still has to run.
others = [entry for entry in sys.path if entry != os.path.dirname(__file__)]
hidden = importlib.machinery.PathFinder.find_spec("sitecustomize", others)
if hidden and hidden.loader:
    hidden.loader.exec_module(importlib.util.module_from_spec(hidden))
