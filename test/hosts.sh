#!/bin/sh
# Builds the library for Go, and runs the Go package's tests. It starts in the project's folder.
set -eu

stet build lockers.stet --lib c -o go/lib
cd go
go vet ./...
GOEXPERIMENT=cgocheck2 go test -count=1 ./...
