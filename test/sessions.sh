#!/bin/sh
# Tries long random sessions. They use every core, so they don't share a script.
exec tests/programs/run.sh "sessions 48"
