#!/bin/sh
# Clears the oldest chunks of a world of a gibibyte, and of its saved copy, as a built program.
. test/shared/steps.sh

expect_printed bench/chunks.stet <<'END'
The oldest corner: up to 11 transfers a call, and under a second in all: true
  60000 runs and 240000 blocks are left.
The copy's oldest corner: up to 12 transfers a call, and under a second in all: true
  240000 runs and 240000 blocks are left.
A row that was never written: up to 1000 transfers a call, and under a second in all: true
  240000 runs and 240000 blocks are left.
Everything: up to 488052 transfers a call, and under a second in all: true
  0 runs and 0 blocks are left.
END
