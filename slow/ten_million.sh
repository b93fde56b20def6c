#!/bin/sh
# Runs test/export.sh at the size that the program is timed on. It takes several minutes, and writes
# 1.5 GB in the working folder. Set PROGRAM to the built program.
DRIVES=10000000 exec sh "$(dirname "$0")/../test/export.sh"
