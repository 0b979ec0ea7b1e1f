#!/bin/sh
# Builds the library for Go, and runs the tests that call it from there.
set -eu

stet build --lib c feedsplit.stet -o go/lib
(cd go && go vet ./... && go test -race -count=1 ./... && go test -count=1 .)
