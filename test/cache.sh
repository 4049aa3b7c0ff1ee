#!/bin/sh
# Runs README.md's cache example on routes of our own. Each line of a route is a camera's x, y and
# zoom, and for each one the example prints that line, its frame, its buffers and what it drew.
set -eu

package=$PWD
work=$(mktemp -d)
trap 'rm -rf "$work"' EXIT

stet new "$work/app" tool empty
cd "$work/app"
stet add "$package" me/everyscale

# Builds the example as $1, with any edits that follow.
build() {
  name=$1
  shift
  awk '/^## / { here = /^## Caching/ } /^```/ { inside = here && $0 == "```stet"; next } inside' \
    "$package/README.md" \
    | sed "$@" \
      -e '1i import io' \
      -e '/Console.print/d' \
      -e 's/for center in .*/for line in io.read_stdin().utf8_lossy().lines() {/' \
      -e 's/view.camera.center = .*/view.camera = camera_at(line)/' \
      -e '/^    pixels = /a\    Console.print("{line}; {key(frame.camera)}; {buffers.size}; {pixels}")' \
    > src/main.stet
  cat >> src/main.stet <<'END'

fn camera_at(line: Str) -> Transform<2> {
  [x, y, zoom] = line.words().filter_map(word => word.to_int()) else panic("a line has 3 numbers")
  Transform { center: Position.from_ints([x, y]), zoom }
}

fn key(camera: Transform<2>) -> Text { "{camera.center} {camera.zoom}" }
END
  stet build -o "$name"
}

build example
build finer -e 's/grid: [0-9]*/grid: 12/'

printf '%s 0\n' '100000 0' '5000 -7000' '100000 0' '20000 0' '5000 -7000' > route
./example < route > got
cut -d';' -f2,3 got > keys
diff - keys <<'END'
 (131072, 0) 0; 1
 (0, 0) 0; 2
 (131072, 0) 0; 2
 (0, 0) 0; 2
 (0, 0) 0; 2
END
test "$(tail -n 1 got | cut -d';' -f4)" = ' [[100, -50]]'

./finer < route | cut -d';' -f2 > keys
diff - keys <<'END'
 (98304, 0) 0
 (4096, -8192) 0
 (98304, 0) 0
 (20480, 0) 0
 (4096, -8192) 0
END

# Zooming out takes a buffer for each zoom, and only one if the frame waits to ask.
build waiting -e 's/^    frame.recenter(view).*/    if frame.needs_recentering(view) { frame.recenter(view) }/'
seq 0 -1 -20 | sed 's/^/5000 -7000 /' > route
test "$(./example < route | tail -n 1 | cut -d';' -f3)" -eq 21
test "$(./waiting < route | tail -n 1 | cut -d';' -f3)" -eq 1

# Drag from home through two random places and back, 100 times, with 200 steps in each leg.
awk '
  function drag(to_x, to_y,  i) {
    for (i = 1; i <= 200; i++) printf "%d %d 0\n", x + (to_x - x) * i / 200, y + (to_y - y) * i / 200
    x = to_x
    y = to_y
  }

  function anywhere() { return int(rand() * 400001) - 200000 }

  BEGIN {
    srand(1)
    x = 5000
    y = -7000
    for (trip = 0; trip < 100; trip++) {
      drag(anywhere(), anywhere())
      drag(anywhere(), anywhere())
      drag(5000, -7000)
    }
  }
' > drags

# Wander among a few hundred views, in short steps and with zooms in and out.
awk '
  function step(at, limit) {
    at += int(rand() * 3) - 1
    return at > limit ? limit : at < -limit ? -limit : at
  }

  BEGIN {
    srand(1)
    for (i = 0; i < 20000; i++) {
      x = step(x, 3)
      y = step(y, 3)
      zoom = step(zoom, 4)
      print 17000 * x, 11000 * y, zoom
    }
  }
' > wanderings

# A view has one key, whatever route led there.
status=0
for route in drags wanderings; do
  ./example < $route > got
  test "$(wc -l < got)" -eq "$(wc -l < $route)"
  views=$(cut -d';' -f1,2 got | sort -u | cut -d';' -f1 | uniq -d | wc -l)
  test "$views" -eq 0 || { echo "$route: views with more than one key: $views"; status=1; }
done

./example < drags > got
keys=$(grep '^5000 -7000 0;' got | cut -d';' -f2 | sort -u)
buffers=$(tail -n 1 got | cut -d';' -f3)
echo "drags: keys at home: $(echo "$keys" | wc -l), buffers:$buffers"
test "$status" -eq 0
test "$keys" = ' (0, 0) 0'
test "$buffers" -le 49
