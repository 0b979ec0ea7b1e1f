#!/bin/sh
# Builds the library for Go, and runs the tests that call it from there.
set -eu

stet build --lib c feedsplit.stet -o go/lib
(cd go && go vet ./... && go test -race -count=1 ./... && go test -count=1 .)

# Python comes with expat, so the comparison calls the library from there.
rm -rf dist/python dist/site-packages
stet build --lib python feedsplit.stet -o dist/python
python3 -m zipfile -e dist/python/*.whl dist/site-packages
PYTHONPATH=dist/site-packages python3 -B test/expat/compare.py 30000
