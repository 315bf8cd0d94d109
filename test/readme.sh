#!/bin/sh
# Checks that README.md's examples run as shown, and print what it says.
set -eu

package=$PWD
folder=$(mktemp -d)
trap 'rm -r "$folder"' EXIT
cd "$folder"

# Prints a section's block in one language.
block() {
  sed -n "/^### $1\$/,/^##/p" "$package/README.md" |
    sed -n "/^\`\`\`$2\$/,/^\`\`\`\$/p" | sed '1d;$d'
}

mkdir src
cp "$package/package.stet" .
stet add "$package" local/rangepicks

for section in 'Keeping some picks' 'Dismissing some entries' 'Counts and pages' 'Restarts'; do
  block "$section" stet > src/main.stet
  block "$section" text > expected
  stet build --dev -o main
  ./main > printed
  diff expected printed
done

# Checks that a section's example is the program in demo/ that has its other tests, apart from
# how it imports the package.
is_demo() {
  grep -v '^import' "$package/demo/$2" > expected
  block "$1" stet | grep -v '^import' | diff expected -
}

is_demo 'Dismissing some entries' dismissing.stet
is_demo 'Restarts' restarts.stet
