#!/bin/sh
# An edge whose ends have few pieces costs no more than in proportion to the camera's pieces. This
# counts work and not time, so a busy machine doesn't change the answer.
set -eu

scenes=40
seq "$scenes" | sed 's/.*/draw(&, each(32, 512))/' | stet eval growth.tests --cost \
  | awk -v scenes="$scenes" '
    /^draw/ { scene = $0; few = 0 }
    /^draw.* => true/ { next }
    /^ *cost for 32:/ { few = $4; next }
    /^ *cost for 512:/ && few {
      if ($4 <= 512 / 32 * few) passed += 1
      else printf "%s: %.1f times the work\n", scene, $4 / few
      next
    }

    { print; is_wrong = 1 }
    END {
      printf "%d of %d scenes grew in proportion\n", passed, scenes
      exit is_wrong || passed != scenes
    }
  '
