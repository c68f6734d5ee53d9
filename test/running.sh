#!/bin/sh
# `stet run` compiles a program in ways of its own, which no build or test does.
set -eu

if ! command -v node >/dev/null; then
  echo "Wasm and JavaScript weren't tried, since they need node" >"${SKIP_FILE:-/dev/stderr}"
  exit 0
fi

mkdir -p tmp
folder=$(mktemp -d tmp/running_XXXXXX)
trap 'rm -rf "$folder"' EXIT

sed -n '/^```stet/,/^```$/p' README.md | sed '1d; /^```$/,$d; s|local/||' >"$folder/example.stet"
test "$(stet run --wasm "$folder/example.stet")" = "0: 1000, 2000
4: 1014, 2003"

for target in "" --js --wasm; do
  test "$(stet run $target tests/programs/every_call.stet)" = "every call worked"
done
