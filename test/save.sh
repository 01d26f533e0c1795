#!/bin/sh
# Saves and loads a world of a gibibyte, and then damages its last byte, as a built program.
. test/shared/steps.sh

expect_printed bench/save.stet <<'END'
The save loads, with 500 rows as they were written.
With a bit of its last byte flipped, it's refused as damaged.
END
