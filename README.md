# Break It on Purpose

Plants small faults in copies of a Python project, and shows where its tests notice nothing.
