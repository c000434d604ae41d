#!/bin/sh
# Runs and proves the README's example in a project of its own, as a user of the package would.
set -e
package=$(pwd)
folder=$(mktemp -d)
trap 'rm -rf "$folder"' EXIT
stet new "$folder/user" tool empty
cd "$folder/user"
rm -f src/main.tests
sed -n '/^```stet/,/^```$/p' "$package/README.md" | grep -v '^```' > src/main.stet
stet add "$package" family/doodles
stet run src/main.stet | grep 'the fish is still Color { red: 255, green: 140, blue: 0'
stet prove
