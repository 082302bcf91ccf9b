#!/bin/sh
# Follows README.md's first example from an empty folder, and expects the report that it shows.

set -eu
readme=$PWD/README.md
folder=$(mktemp -d)
trap 'rm -rf "$folder"' EXIT

# The package is copied first, since other scripts are writing to the project's tmp/.
mkdir "$folder/verifiers" "$folder/user"
cp ./*.stet "$folder/verifiers"
cd "$folder/user"

# Prints README.md's block of code number $1.
block() {
  awk -v wanted="$1" '/^```/ { fences++; next } fences == 2 * wanted - 1' "$readme"
}

without_times() {
  sed -E 's/[0-9]+\.[0-9]{3}s/TIME/g; s/started at .*/started at DATE/'
}

block 1 | sh -e

# README.md leaves out the two hashes, so those lines come from the file that stet wrote.
block 2 | while IFS= read -r line; do
  case $line in
    *sha384:*) grep "^${line%%sha384:*}" package.stet ;;
    *) echo "$line" ;;
  esac
done >../package.stet
mv ../package.stet package.stet

block 3 >src/main.stet
block 4 | sh -e >../printed
block 5 | without_times >../expected
without_times <../printed | diff ../expected -
