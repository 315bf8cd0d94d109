#!/bin/sh
# Checks that README.md's examples run as shown, and print what it says.
set -eu

package=$PWD
folder=$(mktemp -d)
trap 'rm -r "$folder"' EXIT
cd "$folder"

# Writes the first example to 1.stet and what it prints to 1.text, and so on. Each file in headings/
# has the number of the example under that heading.
mkdir examples headings
awk '
  /^```$/ { file = ""; next }
  file { print > file; next }
  /^#+ / { heading = $0; sub(/^#+ /, "", heading) }
  /^```stet$/ { file = "examples/" ++count ".stet"; print count > ("headings/" heading) }
  /^```text$/ { file = "examples/" count ".text" }
' "$package/README.md"

mkdir src
cp "$package/package.stet" .
stet add "$package" local/rangepicks

for example in examples/*.stet; do
  cp "$example" src/main.stet
  stet run > printed
  diff "${example%.stet}.text" printed
done

# Checks that a section's example is the program in demo/ that has its other tests, apart from
# how it imports the package.
is_demo() {
  grep -v '^import' "$package/demo/$2" > expected
  grep -v '^import' "examples/$(cat "headings/$1").stet" | diff expected -
}

is_demo 'Dismissing some entries' dismissing.stet
is_demo 'Restarts' restarts.stet
