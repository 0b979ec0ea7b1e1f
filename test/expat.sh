#!/bin/sh
# Python comes with expat, so the comparison calls the library from there.
set -eu

rm -rf dist/python dist/site-packages
stet build --lib python feedsplit.stet -o dist/python
python3 -m zipfile -e dist/python/*.whl dist/site-packages
PYTHONPATH=dist/site-packages python3 -B test/expat/compare.py 30000
PYTHONPATH=dist/site-packages python3 -B test/expat/details.py 20000
PYTHONPATH=dist/site-packages python3 -B test/expat/wrappers.py 10000
