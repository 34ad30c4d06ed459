#!/bin/sh
# A .stet script is built without optimizing, so this builds the programs that it times.
set -e
stet build timing/long_messages.stet -o tmp/long_messages
tmp/long_messages
stet build timing/frames.stet -o tmp/frames
tmp/frames
