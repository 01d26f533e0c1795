#!/bin/sh
# Plays the long game on a full-sized volume, as a built program. Its transfers have to be as
# recorded, and its checksums, one of which takes every byte that's read, those of the first version.
. test/shared/steps.sh

expect_printed bench/game.stet --every-byte <<'END'
Transfers { reads: 12540567, writes: 1774961, blocks_read: 14971345, blocks_written: 1776799 }
Transfers { reads: 12246709, writes: 1238846, blocks_read: 14645691, blocks_written: 1239879 }
Transfers { reads: 12251109, writes: 1235760, blocks_read: 14625090, blocks_written: 1236740 }
Transfers { reads: 12263140, writes: 1235730, blocks_read: 14652185, blocks_written: 1236899 }
169797 chunks, checksum 15864326241534894418
checksum of every byte 8203005603585684352
END
