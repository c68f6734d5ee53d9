#!/bin/sh
# Reads drawings after a million accidents, which needs an optimized build.
set -eu

folder=$(mktemp -d)
trap 'rm -rf "$folder"' EXIT

stet build tests/programs/accidents.stet -o "$folder/accidents"
"$folder/accidents" 4000
