#!/bin/sh
# An importer's mistakes are stopped, and don't give a wrong picture.
set -eu
. test/importer/project.sh

# A grid that's out of range is the caller's bug, and panics.
cat > src/main.stet <<'END'
import me/everyscale { Frame, Transform, View }

fn main() {
  grid = Env.args()[0].to_int() else panic("the argument is a number")
  view = View { camera: Transform<2>.identity(), radius: 1000.0 }
  Console.print("{Frame<2, F32>.new(view, 0.01, grid).grid == grid}")
}
END
stet release
for grid in 0 60; do test "$(out/main $grid)" = true; done
for grid in -1 61; do
  out/main $grid 2>&1 | grep -q '^stopped: Where' || { echo "grid $grid didn't panic"; exit 1; }
done

# A cutter can't be used once its view has changed, or its frame has been recentered.
for change in 'view.camera.zoom = 1' 'frame.recenter(view)'; do
  cat > src/main.stet <<END
import me/everyscale { Frame, Position, Transform, View }

fn main() {
  var view = View { camera: Transform<2>.identity(), radius: 1000.0 }
  var frame = Frame<2, F32>.new(view, 0.01)
  cutter = frame.cutter(view)
  $change
  Console.print("{cutter.cut_box(Position.origin(), Position.origin()) is none}")
}
END
  stet check 2>&1 | grep -q borrow-conflict || { echo "a cutter outlived $change"; exit 1; }
done
