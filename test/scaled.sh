#!/bin/sh
# Checks the sizes of large drawings whose numbers are scaled, which needs an optimized build.
set -eu

folder=$(mktemp -d)
trap 'rm -rf "$folder"' EXIT

stet build tests/programs/scaled.stet -o "$folder/scaled"
"$folder/scaled"
