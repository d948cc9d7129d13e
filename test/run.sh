#!/bin/sh
# Packs thirty colorways at a shop's size with the built program, $PROGRAM, in an empty folder.
set -eu

size() { cat "$@" | wc -c; }
require() { test "$@" || { echo "failed: test $*"; cat report; exit 1; }; }

"$PROGRAM" sample -o in --width 2400
"$PROGRAM" pack in/*.png -o pack --swatch 1200,1100,16,16 > report
require "$(grep -c ' shared, worst error [0-3]$' report)" = 30

# An addition is a small fraction of what its variant costs alone, even with a print.
for number in 01 05; do
  "$PROGRAM" pack in/sneaker-$number.png -o alone-$number > /dev/null
  require "$(size pack/sneaker-$number.cwa)" -lt "$(($(size alone-$number/*.cw[ac]) / 20))"
done

require "$(size pack/*.cw[ac])" -lt "$(($(size alone-01/*.cw[ac]) * 3))"

# So is one that's added later.
cp in/sneaker-05.png later.png
"$PROGRAM" add later.png -o pack > report
require "$(size pack/later.cwa)" -lt "$(($(size alone-05/*.cw[ac]) / 20))"

# A page has only the common part and one addition.
mkdir page
mv pack/common.cwc pack/sneaker-05.cwa page
rm -r pack in
"$PROGRAM" unpack page/sneaker-05.cwa -c page/common.cwc -o out.png
require -s out.png

# The default sample's pack is at most 2% larger than the first version's 87,965 bytes.
"$PROGRAM" sample -o default
"$PROGRAM" pack default/*.png -o default-pack > report
require "$(size default-pack/*.cw[ac])" -le 89724

# The last six can be added to a pack of the first 24, and change none of its files.
"$PROGRAM" pack $(ls default/*.png | head -24) -o season > report
cp -r season published
"$PROGRAM" add default/*.png -o season > report
require "$(grep -c ' shared, worst error [0-3], already there$' report)" = 24
require "$(grep -c ' shared, worst error [0-3]$' report)" = 6
require "$(($(size season/*) - $(size published/*)))" -lt 8000
for file in published/*; do cmp "$file" "season/${file#*/}"; done
