#!/bin/sh
# The tests of a real disk with two million files, in the current folder. They take a few minutes.
# Set PROGRAM to the built program.
set -e
"$(dirname "$0")/../test/real_disk.py" 2000000
"$(dirname "$0")/../test/lists.py" 2000000
