#!/bin/sh
# Plays the long game on a full-sized volume, as a built program. Its transfers and its checksums,
# one of which takes every byte that's read, have to be those of the package's first version.
set -eu
folder=$(mktemp -d)
trap 'rm -rf "$folder"' EXIT

stet build bench/game.stet -o "$folder/game"
"$folder/game" --every-byte > "$folder/printed"
diff - "$folder/printed" <<'END'
Transfers { reads: 12396698, writes: 1634894, blocks_read: 14827476, blocks_written: 1636732 }
Transfers { reads: 12166150, writes: 1161031, blocks_read: 14565132, blocks_written: 1162064 }
Transfers { reads: 12170695, writes: 1157945, blocks_read: 14544676, blocks_written: 1158925 }
Transfers { reads: 12182504, writes: 1157915, blocks_read: 14571549, blocks_written: 1159084 }
169797 chunks, checksum 15864326241534894418
checksum of every byte 8203005603585684352
END
