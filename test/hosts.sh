#!/bin/sh
# Builds the library for Go, and runs the Go package's tests and README.md's example. It runs in the
# project's folder.
set -e

stet build --lib c toprank.stet -o hosts/go/lib
cd hosts/go
test -z "$(gofmt -l .)"
go vet ./...
go test -race -count=1 ./...

# The example gets a module of its own, as it would from a new user.
package=$PWD
example=$(mktemp -d)
trap 'rm -r "$example"' EXIT
first_block() { sed -n "/^\`\`\`$1\$/,\$p" "$package/../../README.md" | sed '1d; /^```$/,$d'; }

cd "$example"
first_block go > main.go
go mod init example
go mod edit -require toprank@v0.0.0 -replace "toprank=$package"
go run . > printed
first_block text | diff - printed
