#!/bin/sh
# Runs the whole shop-window show in an optimized build. The expected output is from the package as
# it was before it was tuned, which took minutes over it, and the forecasts are from when it kept
# every solution. The count of solutions kept is today's.
set -e
mkdir -p tmp
stet build bench/window.stet -o tmp/window-test
{
  tmp/window-test 4000
  tmp/window-test 1000 braked
  tmp/window-test 15 dragged
  tmp/window-test 100 usual 1 forecast
  tmp/window-test 60 braked 1 forecast
  tmp/window-test 15 dragged 1 forecast
} | diff test/window.expected -
