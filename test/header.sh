#!/bin/sh
# A C compiler accepts an exported header, and finds each current at its own temperature and charge
# level. rules/firmware.tests and tests/exporting/contents.tests check that these headers are what
# the page writes.
set -eu

if ! command -v cc >/dev/null; then
  echo "there's no C compiler" >"$SKIP_FILE"
  exit 0
fi

work=$(mktemp -d)
trap 'rm -rf "$work"' EXIT

cat >"$work/read.c" <<'END'
#include <stdio.h>
#include HEADER

#define COUNT(array) (sizeof(array) / sizeof((array)[0]))

int main(void) {
  printf("%d %d %d %d\n", CHARGE_STOP_BELOW_TEMPERATURE, CHARGE_STOP_ABOVE_TEMPERATURE,
         CHARGE_STOP_BELOW_LEVEL, CHARGE_STOP_ABOVE_LEVEL);
  for (size_t row = 0; row < COUNT(charge_limit_steps); row++)
    for (size_t column = 0; column < COUNT(charge_limit_steps[0]); column++)
      printf("%d %d %d\n", charge_limit_temperatures[row], charge_limit_levels[column],
             charge_limit_steps[row][column] * CHARGE_LIMIT_STEP_MA);
}
END

read_header() {
  cc -std=c99 -Wall -Wextra -pedantic -Werror -I site/src/rules/golden -DHEADER="\"$1\"" \
    -o "$work/read" "$work/read.c"
  "$work/read" >"$work/found"
}

# The map has 2, 5 and 8 A at -10 °C, and 149, 90 and 44 A at 25 °C. Its step is 2.5 A.
# The first line is the ceiling's range.
read_header charge-limits.h
diff - "$work/found" <<'END'
-100 250 0 1000
-100 0 0
-100 500 5000
-100 1000 7500
250 0 147500
250 500 90000
250 1000 42500
END

# This map has 20 A at 10 °C alone. Its ceiling runs from 0 to 20 °C, with an error of 2 °C.
read_header with-allowances.h
diff - "$work/found" <<'END'
20 180 0 1000
0 0 0
0 1000 0
100 0 20000
100 1000 20000
200 0 0
200 1000 0
END

# The same map, in whole degrees and percent.
read_header whole-axes.h
diff - "$work/found" <<'END'
2 18 0 100
0 0 0
0 100 0
10 0 20000
10 100 20000
20 0 0
20 100 0
END
