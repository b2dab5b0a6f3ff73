#!/bin/sh
# Uses the library as the mill's software would: from another project, which adds it as a package.
set -eu

project=$(cd "$(dirname "$0")/.." && pwd)
scratch=$(mktemp -d)
trap 'rm -rf "$scratch"' EXIT
cd "$scratch"

stet new . tool empty
stet add "$project" mill/oil
