#!/bin/sh
# Adds this package to a new project, and runs and proves README's example there. A user's project
# proves the package's claims for itself, and has refused proofs that pass here.
set -e
package=$(cd "$(dirname "$0")/.." && pwd)
work=$(mktemp -d)
trap 'rm -rf "$work"' EXIT

stet new "$work/app" tool empty
cd "$work/app"
stet add "$package" net/gridlock
rm -f src/*.tests
awk '/^```/ { is_code = /stet/; next } is_code' "$package/README.md" > src/main.stet
stet run src/main.stet
stet prove
