#!/bin/sh
# Reads millions of files that were damaged at random.
exec tests/programs/run.sh "accidents 4000" garbled_bytes garbled_sections version_1_misreads
