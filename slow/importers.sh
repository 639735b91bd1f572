#!/bin/sh
# Checks that a program that imports this package can be released. Its release proves many of the
# package's claims again, by other rules and without proofs/found/, so our own `stet prove` doesn't
# show that. It takes over a minute.
set -eu

package=$(cd "$(dirname "$0")/.." && pwd)
folder=$(mktemp -d)
trap 'rm -rf "$folder"' EXIT

stet new "$folder/readme" tool empty > /dev/null
cd "$folder/readme"
stet add "$package" local/voxels > /dev/null
rm -f src/main.tests
sed -n '/^```stet$/,/^```$/p' "$package/README.md" | sed '/^```/d' > src/main.stet

# A new user has no cache.
stet release --fresh
out/main > found
printf '[0] feeds [1]\n[12, 120, 30]\n[1, 120, 3]\n' | diff - found
