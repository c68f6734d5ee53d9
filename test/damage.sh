#!/bin/sh
# Reads 100,000 damaged streams in each version, which takes over a minute unless the build is optimized.
set -eu

folder=$(mktemp -d)
trap 'rm -rf "$folder"' EXIT

stet build tests/programs/damage.stet -o "$folder/damage"
"$folder/damage"
