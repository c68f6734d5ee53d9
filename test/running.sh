#!/bin/sh
# `stet run --wasm` compiles a program in a way of its own, which no build or test does.
set -eu

if ! command -v node >/dev/null; then
  echo "Wasm wasn't tried, since it needs node" >"${SKIP_FILE:-/dev/stderr}"
  exit 0
fi

mkdir -p tmp
folder=$(mktemp -d tmp/running_XXXXXX)
trap 'rm -rf "$folder"' EXIT

sed -n '/^```stet/,/^```$/p' README.md | sed '1d; /^```$/,$d; s|local/||' >"$folder/example.stet"
test "$(stet run --wasm "$folder/example.stet")" = "0: 1000, 2000
4: 1014, 2003"
