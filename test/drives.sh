#!/bin/sh
# Runs the whole shop-window show through each of its other drives. A drive that's slow solves the
# display again for each combination of its wheels, and takes minutes where the limit is 20 s.
set -e
mkdir -p tmp
stet build bench/window.stet -o tmp/drives-test

show() {
  timeout 20 tmp/drives-test 4000 usual 1 "$1" > tmp/drives-output || {
    echo "the show didn't finish with the drive $1" >&2
    exit 1
  }
  sed 's/, with .* solutions kept//' tmp/drives-output > "tmp/drives-$1"
}

show plain
grep -q 'strikes: 222119, jams: 74,' tmp/drives-plain
for drive in banded_gearbox meshed_gearbox clutched_gearbox; do
  show $drive
  diff tmp/drives-plain tmp/drives-$drive
done

show winder
grep -q 'strikes: 224799, jams: 74,' tmp/drives-winder
show chained_winder
diff tmp/drives-winder tmp/drives-chained_winder
