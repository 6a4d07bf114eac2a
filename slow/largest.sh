#!/bin/sh
# Runs both of test/'s scripts with as many reports as a story may have. The first checks every
# answer, and the second asks again with too little memory. Run it in an empty folder, with the
# built server's path in PROGRAM and a free port in PORT.
set -e
"$(dirname "$0")/../test/run.py" 1000000
rm -r data
"$(dirname "$0")/../test/memory.py" 1000000 1500
