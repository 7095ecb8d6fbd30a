#!/bin/sh
# Runs the whole shop-window show in an optimized build. The expected output is from the package as
# it was before it was tuned, which took minutes over it.
set -e
mkdir -p tmp
stet build bench/window.stet -o tmp/window-test
{
  tmp/window-test 4000
  tmp/window-test 1000 braked
  tmp/window-test 15 dragged
} | diff test/window.expected -
