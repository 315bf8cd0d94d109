#!/bin/sh
# Checks that README.md's examples run as shown, and print what it says.
set -eu

package=$PWD
folder=$(mktemp -d)
trap 'rm -r "$folder"' EXIT
cd "$folder"

# Prints a section's block in one language.
block() {
  sed -n "/^### $1\$/,/^##/p" "$package/README.md" |
    sed -n "/^\`\`\`$2\$/,/^\`\`\`\$/p" | sed '1d;$d'
}

mkdir src
cp "$package/package.stet" .
stet add "$package" local/rangepicks

for section in 'Keeping some picks' 'Counts and pages' 'Restarts'; do
  block "$section" stet > src/main.stet
  block "$section" text > expected
  stet build --dev -o main
  ./main > printed
  diff expected printed
done

# Checks that a section's example is the program in demo/ that has its other tests.
is_demo() {
  block "$1" stet | sed 's|local/rangepicks|rangepicks|' | diff - "$package/demo/$2"
}

is_demo 'Restarts' restarts.stet
