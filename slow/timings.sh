#!/bin/sh
# Runs the Go tests that compare times, which need a quiet machine. Run it in the project's folder.
set -e

stet build --lib c toprank.stet -o hosts/go/lib
cd hosts/go
go test -tags timings -run TakeAtMost -count=1 -v .
