#!/bin/sh
# Publishes a copy of this package, and checks that programs which trust it won't have to prove its
# claims again. It proves every claim twice, which takes a minute or so. Run it from the top folder.
set -eu

folder=$(mktemp -d)
trap 'rm -rf "$folder"' EXIT

# Publishing writes a file into the package's own folder.
mkdir "$folder/neighbors"
cp -R ./*.stet ./*.tests src tests proofs "$folder/neighbors"
cd "$folder/neighbors"

report=$(stet publish "$folder/release" neighbors 1.0.0 2>&1) || { echo "$report"; exit 1; }
case $report in
  *"will assume its claims"*) echo "importers can assume the claims" ;;
  *) echo "$report"; exit 1 ;;
esac
