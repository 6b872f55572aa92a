#!/bin/sh
# Builds the library for Go, and runs the Go package's tests. It runs in the project's folder.
set -e

stet build --lib c toprank.stet -o hosts/go/lib
cd hosts/go
test -z "$(gofmt -l .)"
go vet ./...
go test -race -count=1 ./...
