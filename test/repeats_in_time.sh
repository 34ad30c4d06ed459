#!/bin/sh
# A .stet script is built without optimizing, so this builds the program that it times.
set -e
stet build timing/repeats.stet -o tmp/repeats
tmp/repeats
