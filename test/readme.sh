#!/bin/sh
# Runs each of the README's examples in a program that imports the package. An example has to print
# what the comments after its prints say.
. test/shared/steps.sh

enter_importer
awk '/^```$/ { file = "" } file { print > file } /^```stet$/ { file = "example_" ++count ".stet" }' \
  "$package/README.md"

for example in example_*.stet; do
  stet run "$example" > printed
  sed -n 's|.*Console\.print.*  // ||p' "$example" | diff - printed
done
