#!/bin/sh
# Builds the library, and runs the tests of its Go caller.
set -e

stet build landshare.stet --lib c -o go/lib
cd go
go vet ./...
go test -count=1 ./...
