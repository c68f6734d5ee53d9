#!/bin/sh
# The predictor's float arithmetic is part of the format, so a drawing has to be the same bytes on
# every processor, and each has to read what another wrote.
set -eu

folder=$(mktemp -d)
trap 'rm -rf "$folder"' EXIT

build() { stet build tests/programs/exchange.stet "$@" >"$folder/log" 2>&1 || { cat "$folder/log"; exit 1; }; }

# The first has no vector instructions. The last uses AVX-512 if this machine has it.
kinds="scalar avx2 widest"
build --dev -o "$folder/scalar"
build --no-avx512 -o "$folder/avx2"
build -o "$folder/widest"

if command -v node >/dev/null; then
  kinds="$kinds wasm javascript"
  build --target wasm32-wasip1 -o "$folder/wasm"
  build --js "$folder/javascript"
else
  echo "Wasm and JavaScript weren't tried, since they need node" >"${SKIP_FILE:-/dev/stderr}"
fi

run() {
  case $1 in
    wasm) node --no-warnings tests/programs/wasi.mjs "$folder/wasm" "$2" ;;
    javascript) node "$folder/javascript/exchange.js" "$2" ;;
    *) "$folder/$1" "$2" ;;
  esac
}

for kind in $kinds; do run "$kind" write >"$folder/$kind.pen"; done

writer=${kinds##* }
for reader in $kinds; do
  echo "$reader reads what $writer wrote"
  run "$reader" read <"$folder/$writer.pen"
  cmp "$folder/$reader.pen" "$folder/$writer.pen"
  writer=$reader
done
