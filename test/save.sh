#!/bin/sh
# Saves and loads a world of a gibibyte, and then damages its last byte, as a built program.
set -eu
folder=$(mktemp -d)
trap 'rm -rf "$folder"' EXIT

stet build bench/save.stet -o "$folder/save"
"$folder/save" > "$folder/printed"
diff - "$folder/printed" <<'END'
The save loads, with 500 rows as they were written.
With a bit of its last byte flipped, it's refused as damaged.
END
