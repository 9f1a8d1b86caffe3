#!/bin/sh
# Runs the examples in README.md and docs/VIEWS.md as a new user would, and checks that each prints
# what its page shows. Run it from the top.
set -e
package=$(pwd)
project=$(mktemp -d)
trap 'rm -rf "$project"' EXIT
stet new "$project" tool empty > /dev/null
cd "$project"
stet add "$package" local/fieldpatch > /dev/null

# Prints the contents of a page's blocks of one kind.
block() {
  awk -v fence='```'"$1" '/^```/ { is_inside = ($0 == fence); next } is_inside' "$package/$2"
}

for page in README.md docs/VIEWS.md; do
  block stet "$page" > src/main.stet
  stet run src/main.stet > printed
  block text "$page" | diff - printed
done
