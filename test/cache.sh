#!/bin/sh
# Runs README.md's cache example on routes of our own. Each line of a route is a camera's x, y and
# zoom, and for each one the example prints that line, its frame, its buffers and what it drew.
set -eu

package=$PWD
work=$(mktemp -d)
trap 'rm -rf "$work"' EXIT

stet new "$work/app" tool empty
cd "$work/app"
stet add "$package" me/everyscale

# Builds the example as $1, with any edits that follow.
build() {
  name=$1
  shift
  awk '/^## / { here = /^## Caching/ } /^```/ { inside = here && $0 == "```stet"; next } inside' \
    "$package/README.md" \
    | sed "$@" \
      -e '1i import io' \
      -e '/Console.print/d' \
      -e 's/for center in .*/for line in io.read_stdin().utf8_lossy().lines() {/' \
      -e 's/view.camera.center = .*/view.camera = camera_at(line)/' \
      -e '/^    pixels = /a\    Console.print("{line}; {key(frame.camera)}; {buffers.size}; {pixels}")' \
    > src/main.stet
  cat >> src/main.stet <<'END'

fn camera_at(line: Str) -> Transform<2> {
  [x, y, zoom] = line.words().filter_map(word => word.to_int()) else panic("a line has 3 numbers")
  Transform { center: Position.from_ints([x, y]), zoom }
}

fn key(camera: Transform<2>) -> Text { "{camera.center} {camera.zoom}" }
END
  stet build -o "$name"
}

build example
build finer -e 's/grid: [0-9]*/grid: 12/'

printf '%s 0\n' '100000 0' '5000 -7000' '100000 0' '20000 0' '5000 -7000' > route
./example < route > got
cut -d';' -f2,3 got > keys
diff - keys <<'END'
 (131072, 0) 0; 1
 (0, 0) 0; 2
 (131072, 0) 0; 2
 (0, 0) 0; 2
 (0, 0) 0; 2
END
test "$(tail -n 1 got | cut -d';' -f4)" = ' [[100, -50]]'

./finer < route | cut -d';' -f2 > keys
diff - keys <<'END'
 (98304, 0) 0
 (4096, -8192) 0
 (98304, 0) 0
 (20480, 0) 0
 (4096, -8192) 0
END
