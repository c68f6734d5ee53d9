#!/bin/sh
# Checks the largest drawings and strokes, which takes over a minute unless the build is optimized.
set -eu

folder=$(mktemp -d)
trap 'rm -rf "$folder"' EXIT

stet build tests/programs/full_size.stet -o "$folder/full_size"
"$folder/full_size"
