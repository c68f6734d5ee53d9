#!/bin/sh
# `stet run` compiles a program in ways of its own, which no build or test does.
set -eu

if ! command -v node >/dev/null; then
  echo "Wasm and JavaScript weren't tried, since they need node" >"${SKIP_FILE:-/dev/stderr}"
  exit 0
fi

mkdir -p tmp
folder=$(mktemp -d tmp/running_XXXXXX)
trap 'rm -rf "$folder"' EXIT

example=$(sed -n '/^```stet/,/^```$/p' README.md | sed '1d; /^```$/,$d')
printed=$(sed -n '/^```text/,/^```$/p' README.md | sed '1d; /^```$/,$d')
printf '%s\n' "$example" | sed 's|local/||' >"$folder/example.stet"

for target in "" --js --wasm; do
  test "$(stet run $target "$folder/example.stet")" = "$printed"
  test "$(stet run $target tests/programs/every_call.stet)" = "every call worked"
done
