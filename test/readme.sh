#!/bin/sh
# Runs each of the README's examples in a program that imports the package. An example has to print
# what the comments after its prints say.
set -eu
package=$(pwd)
folder=$(mktemp -d)
trap 'rm -rf "$folder"' EXIT
cd "$folder"

cp "$package/package.stet" .
printf 'limits\n  may edit world.img\n' >> package.stet
stet add "$package" local/hashfs
awk '/^```$/ { file = "" } file { print > file } /^```stet$/ { file = "example_" ++count ".stet" }' \
  "$package/README.md"

for example in example_*.stet; do
  stet run "$example" > printed
  sed -n 's|.*Console\.print.*  // ||p' "$example" | diff - printed
done
