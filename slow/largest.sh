#!/bin/sh
# Fills a story with as many reports as it may have. Run it in an empty folder, with the built
# server's path in PROGRAM and a free port in PORT.
set -e
"$(dirname "$0")/../test/run.py" 1000000
rm -r data
"$(dirname "$0")/../test/memory.py" 1000000 1500
