#!/bin/sh
# Checks how much memory reached and spread grids take, on four cores. Peaks depend on the machine,
# and this takes a few minutes, so run it by hand.
set -eu

cd "$(dirname "$0")/.."
folder=$(mktemp -d)
trap 'rm -rf "$folder"' EXIT
stet build slow/peaks.stet -o "$folder/peaks"

# The numbers are seeds, which between them give four kinds of cloud in three orders.
status=0
for case in wide strided large refused $(seq 0 11); do
  for way in reached spread; do
    printf '%s, %s: ' "$case" "$way"
    STET_CORES=4 "$folder/peaks" "$way" "$case" || status=1
  done
done

exit $status
