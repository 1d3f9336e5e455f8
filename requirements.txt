# src/regression.py needs only Python's standard library.
