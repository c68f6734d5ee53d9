#!/bin/sh
# Tries long sessions of drawing, undoing, opening and reading, which need an optimized build.
set -eu

folder=$(mktemp -d)
trap 'rm -rf "$folder"' EXIT

stet build tests/programs/sessions.stet -o "$folder/sessions"
"$folder/sessions" 48
