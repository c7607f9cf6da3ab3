#!/bin/sh
# Builds the library for Go, and runs the Go tests with cgo's strictest pointer checks.
set -e

stet build borderpost.stet --lib c -o hosts/go/lib
cd hosts/go
go vet ./...
GOEXPERIMENT=cgocheck2 go test -count=1 ./...
