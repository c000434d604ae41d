#!/bin/sh
# Runs and proves the README's examples in a project of its own, as a user of the package would.
set -e
package=$(pwd)
folder=$(mktemp -d)
trap 'rm -rf "$folder"' EXIT
stet new "$folder/user" tool empty
cd "$folder/user"
rm -f src/main.tests

use_example() {
  awk -v wanted="$1" '/^```$/ { on = 0 } on { print } /^```stet/ { on = ++count == wanted }' \
    "$package/README.md" > src/main.stet
}

use_example 1
stet add "$package" family/doodles
stet run src/main.stet | grep 'the fish is still Color { red: 255, green: 140, blue: 0'
stet prove

use_example 2
stet run src/main.stet | grep 'the sun is Color { red: 255, green: 200, blue: 0'
stet prove
