#!/bin/sh
# Packs the default sample with a large swatch, by the built program, $PROGRAM, in an empty folder.
set -eu

"$PROGRAM" sample -o in

# Takes the swatch, the size that the pack has to stay under, and the limits to try.
check() {
  swatch=$1 most=$2
  shift 2
  for limit in "$@"; do
    "$PROGRAM" pack in/*.png -o "pack-$swatch-$limit" --limit "$limit" --swatch "$swatch" > report
    size=$(cat "pack-$swatch-$limit"/*.cw[ac] | wc -c)
    test "$size" -lt "$most" || { echo "$size bytes with $swatch at limit $limit"; exit 1; }
  done
}

check 60,200,1080,480 1850000 1 3 10 20
check 400,440,128,128 250000 3 10 20
