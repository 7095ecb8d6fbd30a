#!/bin/sh
# Checks that two long shows each stay under 30 MB. What's resident depends on the computer, so run
# this by hand, from the project's top. It needs GNU time, and takes about a minute.
set -e
mkdir -p tmp
stet build bench/window.stet -o tmp/window-memory
status=0
for show in "120000" "1000 usual 1 forecast"; do
  env time -f %M -o tmp/kilobytes tmp/window-memory $show
  echo "window $show took $(cat tmp/kilobytes) KB"
  [ "$(cat tmp/kilobytes)" -lt 30000 ] || status=1
done
exit $status
