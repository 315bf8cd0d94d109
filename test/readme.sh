#!/bin/sh
# Checks that README.md's example of counts and pages runs as shown, and prints what it says.
set -eu

package=$PWD
folder=$(mktemp -d)
trap 'rm -r "$folder"' EXIT
cd "$folder"

# Prints that section's block in one language.
block() {
  sed -n '/^### Counts and pages/,/^## /p' "$package/README.md" |
    sed -n "/^\`\`\`$1\$/,/^\`\`\`\$/p" | sed '1d;$d'
}

mkdir src
cp "$package/package.stet" .
block stet > src/main.stet
block text > expected

stet add "$package" local/rangepicks
stet build --dev -o main
./main > printed
diff expected printed
