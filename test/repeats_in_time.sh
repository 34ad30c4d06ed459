#!/bin/sh
# A .stet script is built without optimizing, so this builds the program that it times.
set -e
stet build bench/repeats_in_time.stet -o tmp/repeats_in_time
tmp/repeats_in_time
