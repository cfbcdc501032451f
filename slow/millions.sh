#!/bin/sh
# The test of a real disk with two million files, in the current folder. It takes a few minutes.
# Set PROGRAM to the built program.
set -e
exec "$(dirname "$0")/../test/real_disk.py" 2000000
