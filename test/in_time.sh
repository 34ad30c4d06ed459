#!/bin/sh
# A .stet script is built without optimizing, so this builds the programs that it times.
set -e
stet build bench/in_time.stet -o tmp/in_time
tmp/in_time
stet build bench/frames_in_time.stet -o tmp/frames_in_time
tmp/frames_in_time
