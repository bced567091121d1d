#!/bin/sh
# Builds the library for C, and runs the C programs against it. It runs in the package's folder.
set -eu

stet build --lib c starspot.stet -o dist/c
for program in tests demo survey; do
  cc -O2 -Wall -Wextra -Werror -iquote dist/c "hosts/c/$program.c" dist/c/libstarspot.a -pthread -lm \
    -o "dist/$program"
done

grep -q "0.913 widths" dist/c/starspot.h  # It's what starspot.tests measures.
dist/tests
dist/demo | diff test/demo.expected -

# There's a header, and a row for each half hour of 28 days, apart from the demo's gap of 36 hours.
test "$(dist/demo --csv | wc -l)" -eq $((1 + 28 * 48 - 36 * 2))
test "$(dist/demo --csv | sed -n 1p)" = time,flux,planet,neighbor,spots,flare,noise,granulation,pulsation

# Prints the first block of this language in README.md's section "Call it".
block_in_readme() {
  sed '1,/^## Call it$/d' README.md | sed "1,/^\`\`\`$1\$/d" | sed '/^```$/,$d'
}

block_in_readme c > dist/example.c
block_in_readme text > dist/example.expected
cc -O2 -Wall -Wextra -Werror -iquote dist/c dist/example.c dist/c/libstarspot.a -pthread -lm \
  -o dist/example
dist/example | diff dist/example.expected -
printf 'flux 0.98631\na crossing changed it by -0.01211\n' | diff dist/example.expected -

dist/survey 1460 48  # Four years of half-hour exposures.
