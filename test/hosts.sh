#!/bin/sh
# Builds the library for Go, and runs the Go package's tests.
set -eu

stet build --lib c commuter.stet -o hosts/go/lib
cd hosts/go
go vet ./...
go test -count=1 -race ./...

# The race detector is too slow for the large and timed tests, so their files begin with
# "//go:build !race" and are left out above. This runs them too, and prints their times.
go test -count=1 -v .
