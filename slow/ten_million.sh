#!/bin/sh
# Runs test/export.sh at the size that the program is timed on. It takes up to half an hour, and
# writes 2.3 GB in the working folder. Set PROGRAM to the built program.
DRIVES=10000000 exec sh "$(dirname "$0")/../test/export.sh"
