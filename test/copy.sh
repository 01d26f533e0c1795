#!/bin/sh
# Copies a range of half a gibibyte and one of a gibibyte, as a built program that checks every byte.
. test/shared/steps.sh

expect_printed bench/copy.stet <<'END'
[Range { offset: 1152921504606846976, size: 536870912 }]
[Range { offset: 1152921504606846976, size: 536870912 }]
98304 of 131072 runs are free.
131072 are free once it's deleted.
[Range { offset: 1152921504606846976, size: 1073741824 }]
[Range { offset: 1152921504606846976, size: 1073741824 }]
65536 of 131072 runs are free.
131072 are free once it's deleted.
END
