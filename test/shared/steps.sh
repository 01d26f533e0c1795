# The steps that the scripts in test/ share. A script reads this in from the project's top, and then
# has a folder of its own, which is removed when it ends.
set -eu
package=$(pwd)
folder=$(mktemp -d)
trap 'rm -rf "$folder"' EXIT

# Builds a program, runs it with any other arguments, and compares what it prints with the input.
expect_printed() {
  stet build "$1" -o "$folder/program" < /dev/null
  shift
  "$folder/program" "$@" < /dev/null > "$folder/printed"
  diff - "$folder/printed"
}

# Moves to a new project that imports the package, with the line that the README gives for its limits.
enter_importer() {
  cd "$folder"
  cp "$package/package.stet" .
  echo limits >> package.stet
  grep '^  may ' "$package/README.md" >> package.stet
  stet add "$package" local/hashfs
}
