#!/bin/sh
# Adds the package to a separate program, as a user would. Stet checks a dependency in other ways
# than it does a project, so the package's own tests and proofs can't stand in for this.
set -eu
package=$PWD
app=$(mktemp -d)
trap 'rm -rf "$app"' EXIT
cd "$app"
stet new . tool empty
stet add "$package" local/movers
