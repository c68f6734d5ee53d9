#!/bin/sh
# Builds some of this folder's programs, which are too slow unless they're optimized, and runs them
# side by side. Each argument is a program's name, and any arguments of its own. Run it from the
# package's folder.
#
#   tests/programs/run.sh scaled "sessions 48"
set -eu

folder=$(mktemp -d)
trap 'rm -rf "$folder"' EXIT

for command in "$@"; do
  name=${command%% *}
  stet build "tests/programs/$name.stet" -o "$folder/$name"
done

for command in "$@"; do
  { "$folder"/$command || echo "$command" >>"$folder/failed"; } >"$folder/$command.log" 2>&1 &
done
wait

# Those that failed are printed last.
touch "$folder/failed"
for command in "$@"; do
  grep -qxF "$command" "$folder/failed" || cat "$folder/$command.log"
done

while read -r command; do
  cat "$folder/$command.log"
  echo "$command failed"
done <"$folder/failed"

test ! -s "$folder/failed"
