#!/bin/sh
# Checks that the pairs, and a reached or spread grid's rows, come in the same order on any
# number of threads.
set -eu

folder=$(mktemp -d)
trap 'rm -rf "$folder"' EXIT
stet build test_support/order.stet -o "$folder/order"

STET_CORES=1 "$folder/order" > "$folder/expected"
test "$(wc -l < "$folder/expected")" -eq 60
for cores in 2 3 4 7 16; do
  echo "$cores threads"
  STET_CORES=$cores "$folder/order" > "$folder/found"
  diff "$folder/expected" "$folder/found"
done
