#!/bin/sh
# Adds the package to a new project as a user would, and checks that each of README.md's examples
# prints what's shown below it.
set -e
package=$(pwd)
project=$(mktemp -d)
trap 'rm -rf "$project"' EXIT
cd "$project"
stet new user tool empty
cd user
stet add "$package" shop/clockwork

awk '
  /^```stet$/ { file = "../" ++count ".code"; next }
  /^```text$/ { file = "../" count ".expected"; next }
  /^```$/ { file = "" }
  file { print > file }
' "$package/README.md"

for example in ../*.code; do
  cp "$example" src/main.stet
  stet run src/main.stet > ../output
  diff "${example%.code}.expected" ../output
done
