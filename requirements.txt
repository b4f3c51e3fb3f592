# The old queue needs only Python's standard library.
# files: legacy/callqueue.py
