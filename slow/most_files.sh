#!/bin/sh
# Fills a college to its limit of 10,000 files, which takes about eight minutes. Run it in an empty
# folder, with the built server's path in PROGRAM, a free port in PORT and its address in URL.
set -e
"$(dirname "$0")/../test/largest.py" 10000
