# Bubble Sheet Grader

An HTTP service that grades scanned answer sheets against several versions of an exam's key.
