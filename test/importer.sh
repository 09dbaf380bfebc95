#!/bin/sh
# Adds the package to a new program, as a user would, and releases README.md's example.
#
# That release proves some of the package's claims again, and doesn't get proofs/found/. So a proof
# that only just passes here may stop every user from shipping.
set -eu

package=$PWD
program=$(mktemp -d)
trap 'rm -rf "$program"' EXIT
cd "$program"

stet new . tool empty
rm -f src/* test/*
sed -n '/^```stet$/,/^```$/p' "$package/README.md" | grep -v '^```' > src/main.stet
stet add "$package" acme/braking
stet release
out/main | grep 'km/h passes'
