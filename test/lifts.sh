#!/bin/sh
# Lifting the pen mustn't make the artist wait, even once. A busy machine can stall any one call,
# but not the same call each time, so this fails if any lift is slow in all of three runs. Each is
# a new process, since a stall can depend on what memory has been used before.
set -eu

folder=$(mktemp -d)
trap 'rm -rf "$folder"' EXIT

stet build tests/programs/lifts.stet -o "$folder/lifts"
for run in 1 2 3; do "$folder/lifts" >>"$folder/slow"; done

# A native list can often grow where it lies, which hides a copy that another program would make.
if command -v node >/dev/null; then
  stet build tests/programs/lifts.stet --target wasm32-wasip1 -o "$folder/wasm"
  for run in 1 2 3; do
    # Without this flag, node 22 crashes on a Wasm program that keeps reading the clock.
    node --no-turbo-fast-api-calls --no-warnings tests/programs/wasi.mjs "$folder/wasm" layers
  done >>"$folder/slow"
else
  echo "Wasm wasn't tried, since it needs node" >"${SKIP_FILE:-/dev/stderr}"
fi

if sort "$folder/slow" | uniq -c | grep '^ *3 '; then
  echo "those lifts made the artist wait in every run"
  exit 1
fi
