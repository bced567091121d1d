#!/bin/sh
# Times calls from C against others like them. It has its own build, since it runs beside hosts.sh.
set -eu

stet build --lib c starspot.stet -o dist/speed
cc -O2 -Wall -Wextra -Werror -iquote dist/speed hosts/c/speed.c dist/speed/libstarspot.a \
  -pthread -lm -o dist/speed/speed
dist/speed/speed
