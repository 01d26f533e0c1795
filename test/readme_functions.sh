#!/bin/sh
# Runs the README's `write_or_grow` and `save_small_copy` on hard worlds. They're taken from the
# README itself, and added to the program in test/readme_functions/worlds.txt, which panics if one of
# them gives up or loses a chunk.
. test/shared/steps.sh

enter_importer
cp "$package/test/readme_functions/worlds.txt" worlds.stet
sed -n '/^fn write_or_grow/,/^}/p; /^fn save_small_copy/,/^}/p' "$package/README.md" >> worlds.stet
stet build worlds.stet -o worlds
./worlds
