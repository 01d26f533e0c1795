#!/bin/sh
# Runs the README's helpers on hard worlds. They're taken from the README itself, and added to
# the program in test/helpers/worlds.txt, which panics if one of them gives up or loses a chunk.
set -eu
package=$(pwd)
folder=$(mktemp -d)
trap 'rm -rf "$folder"' EXIT
cd "$folder"

cp "$package/package.stet" .
printf 'limits\n  may edit world.img\n' >> package.stet
stet add "$package" local/hashfs
cp "$package/test/helpers/worlds.txt" worlds.stet
sed -n '/^fn write_or_grow/,/^}/p; /^fn save_small_copy/,/^}/p' "$package/README.md" >> worlds.stet
stet build worlds.stet -o worlds
./worlds
