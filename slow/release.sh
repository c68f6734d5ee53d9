#!/bin/sh
# Adds the package to new projects as README.md says, and releases them. Each proves the package's
# claims again, and more strictly than this folder does. Run it from the package's folder.
set -eu

package=$(pwd)
folder=$(mktemp -d)
trap 'rm -rf "$folder"' EXIT

start_project() {
  stet new "$folder/$1" "$1"
  cd "$folder/$1"
  stet add "$package" local/penstroke
}

# Releases the program on standard input, which has to print this.
release() {
  sed 's|^import penstroke|import local/penstroke|' >src/main.stet
  stet prove
  stet release -o out/program
  test "$(out/program)" = "$1"
}

start_project tool
rm src/main.tests src/rules.stet test/run.sh

lines=$(sed -n '/^```text/,/^```$/p' "$package/README.md" | sed '1d; /^```$/,$d')
sed -n '/^```stet/,/^```$/p' "$package/README.md" | sed '1d; /^```$/,$d' | release "$lines"
stet release --fresh
test "$(stet run --wasm)" = "$lines"

release 17 <<'END'
import penstroke { History, Sample }

fn main() {
  var history = History.new()
  history.add([Sample { x: 38, y: 20, pressure: 300, time: 0 }])
  Console.print("{history.bytes.size}")
}
END

release "every call worked" <"$package/tests/programs/every_call.stet"

# A release only proves the claims that its program's calls need, so each call is also tried alone.
while read -r call; do
  release done <<END
import penstroke

fn main() {
  $call
  Console.print("done")
}
END
done <<'END'
_ = penstroke.Sample { x: 0, y: 0, pressure: 0, time: 0 }
_ = penstroke.History.new().bytes
_ = penstroke.History.new().stroke_count()
_ = penstroke.History.new().get(0)
var history = penstroke.History.new(); history.add([])
var history = penstroke.History.new(); history.add_stretched([], penstroke.Stretches {})
var history = penstroke.History.new(); history.undo()
_ = penstroke.History.open(['P', 'E', 'N', 4])
_ = penstroke.decode(['P', 'E', 'N', 4])
_ = penstroke.Reader.new(['P', 'E', 'N', 4])
_ = penstroke.Reader.new(['P', 'E', 'N', 4]).list()
_ = penstroke.Stretch.new(1, 3, 0, :down)
END

# A program with claims of its own needs more of the package's.
release done <"$package/tests/programs/relying.stet"

start_project web

cat >site/src/app.stet <<'END'
import local/penstroke { History, Sample }

var count = 0

fn drawn_count() -> Int {
  var history = History.new()
  history.add([Sample { x: 38, y: 20, pressure: 300, time: 0 }])
  history.add([Sample { x: 5, y: 5, pressure: 1, time: 900 }])
  history.undo()
  opened = History.open(history.bytes) catch _ { panic("a History's bytes always open") }
  opened.stroke_count()
}

view Page() {
  <main>
    <h1>"{@count}"</h1>
    <button on.click={@count = drawn_count()}>"Draw"</button>
  </main>
}
END

cat >site/src/app.tests <<'END'
import test_tabs { css, open_tab }

test "the page counts the stroke that's left" with test_tabs {
  tab = open_tab("/")
  tab.click("Draw")
  expect tab.texts(css("h1")) == ["1"]
}
END

stet release
echo "Every program was released."
