#!/bin/sh
# Checks how much memory large drawings take, which needs an optimized build.
set -eu

folder=$(mktemp -d)
trap 'rm -rf "$folder"' EXIT

stet build tests/programs/memory.stet -o "$folder/memory"
"$folder/memory"
