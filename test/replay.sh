#!/bin/sh
# Times long lists of placed spots from C. It has its own build, since it runs beside hosts.sh.
set -eu

stet build --lib c starspot.stet -o dist/replay
cc -O2 -Wall -Wextra -Werror -iquote dist/replay hosts/c/replay.c dist/replay/libstarspot.a \
  -pthread -lm -o dist/replay/replay
dist/replay/replay
