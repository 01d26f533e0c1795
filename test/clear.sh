#!/bin/sh
# Clears a file that fills a gibibyte, in chunks and then all at once, as a built program.
. test/shared/steps.sh

expect_printed bench/clear.stet <<'END'
A block, by chunks: 2.0 reads and 1.0 writes each
  196608 blocks are left, and 0 runs are free.
A whole block: 1.0 reads and 1.0 writes each
  131072 blocks are left, and 0 runs are free.
The newest run: 3.6 reads and 3.0 writes each
  130872 blocks are left, and 100 runs are free.
The oldest run: 4.0 reads and 3.0 writes each
  130672 blocks are left, and 200 runs are free.
Everything: 68509.0 reads and 65337.0 writes each
  0 blocks are left, and 65536 runs are free.
65536 are free once it's mounted again.
END
