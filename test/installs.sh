#!/bin/sh
# Adds the package to a new program, as a user would. That checks its generic code in a way that
# `stet prove` doesn't.
set -e
package=$PWD
user=$(mktemp -d)
trap 'rm -rf "$user"' EXIT
cd "$user"
stet new . tool empty
stet add "$package" local/decay
