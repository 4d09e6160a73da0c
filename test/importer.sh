#!/bin/sh
# Adds the package to a new project, as a user would, and releases the example in README.md.
#
# A release proves again whichever of the package's claims the program relies on. That can fail
# there even though `stet prove` passes here.
set -eu

package=$PWD
project=$(mktemp -d)
trap 'rm -rf "$project"' EXIT

cd "$project"
stet new . tool empty
stet add "$package" local/thinfs

sed -n '/^```stet$/,/^```$/p' "$package/README.md" | grep -v '^```' > src/main.stet
stet release
test "$(out/main)" = "1 region is billed"
