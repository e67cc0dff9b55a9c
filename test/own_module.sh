#!/bin/sh
# Builds README.md's example in a Go module of its own, as an expense system would.
set -eu

work=$(mktemp -d)
trap 'rm -rf "$work"' EXIT

# This builds a copy, so that it can run beside hosts.sh.
mkdir "$work/commuter" "$work/expenses"
cp hosts/go/go.mod hosts/go/*.go hosts/go/library.[ch] "$work/commuter"
stet build --lib c commuter.stet -o "$work/commuter/lib"
sed -n '/^```go$/,/^```$/p' README.md | grep -v '^```' > "$work/expenses/main.go"

cd "$work/expenses"
go mod init example.com/expenses
go mod edit -require commuter@v0.0.0 -replace commuter=../commuter
printf '%s\n' 190 '[{Employee:Sato ClaimID:C-1 OldAmount:190 NewAmount:150}]' > expected

go run . | diff expected -

# A vendored copy has to build by itself.
go mod vendor
rm -r ../commuter
go run . | diff expected -
