#!/bin/sh
# Builds the library for C, and runs the C programs against it. It runs in the package's folder.
set -eu

stet build --lib c starspot.stet -o dist/c
for program in tests demo survey; do
  cc -O2 -Wall -Wextra -Werror -iquote dist/c "hosts/c/$program.c" dist/c/libstarspot.a -pthread -lm \
    -o "dist/$program"
done

grep -q "0.913 widths" dist/c/starspot.h  # It's what starspot.tests measures.
dist/tests
dist/demo | diff test/demo.expected -
# There's a header, and a row for each half hour of 28 days, apart from the demo's gap of 36 hours.
test "$(dist/demo --csv | wc -l)" -eq $((1 + 28 * 48 - 36 * 2))
test "$(dist/demo --csv | sed -n 1p)" = time,flux,planet,neighbor,spots,flare,noise,granulation,pulsation
dist/survey 1460 48  # Four years of half-hour exposures.
