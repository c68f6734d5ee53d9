#!/bin/sh
# Checks the answers, sizes and memory of drawings that are too large for an ordinary test.
exec tests/programs/run.sh full_size memory scaled
