#!/bin/sh
# Runs each example in README.md as a new user would, and checks that it prints what the comments on
# its `Console.print` lines say.
set -eu

package=$PWD
folder=$(mktemp -d)
trap 'rm -rf "$folder"' EXIT
cd "$folder"
stet new . tool empty > /dev/null
stet add "$package" local/neighbors > /dev/null

count=$(grep -c '^```stet$' "$package/README.md")
for example in $(seq "$count"); do
  awk -v wanted="$example" '
    /^```$/ { inside = 0 }
    inside && seen == wanted
    /^```stet$/ { inside = 1; seen++ }
  ' "$package/README.md" > src/main.stet

  sed -n 's|.*Console\.print(.*)  // ||p' src/main.stet > expected
  stet run > printed
  diff expected printed
done
