#!/bin/sh
# Adds the library to a project of its own, as a user would, and calls it from there.
set -eu
library=$(cd "$(dirname "$0")/.." && pwd)
folder=$(mktemp -d)
trap 'rm -rf "$folder"' EXIT

stet new "$folder/caller" tool empty
cd "$folder/caller"
stet add "$library" town/fair_turns

# This is README.md's example, so that it can't go stale.
sed -n '/^```stet$/,/^```$/p' "$library/README.md" | grep -v '^```' > src/readme.stet
cp "$library/examples/town.json" src/
cat > src/readme.tests <<'END'
const example: [u8] = embed "town.json"

expect total_shortfall_kw(example) == 1000
END

stet test
