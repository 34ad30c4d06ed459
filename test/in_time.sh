#!/bin/sh
# A .stet script is built without optimizing, so this builds the program that it times.
set -e
stet build bench/in_time.stet -o tmp/in_time
tmp/in_time
