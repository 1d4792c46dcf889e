#!/bin/sh
# Adds the package to a new program, and proves and runs README.md's example there.
#
# An importer proves our claims again if a guard needs one, or if a `pub` function has a `proved
# require`. That's slow, and can fail though our own proofs pass. So outside the lexicon, prove
# guards from a `where` or a plain `require`, and make such a function `internal`.
set -eu

package=$PWD
program=$(mktemp -d)
trap 'rm -rf "$program"' EXIT
cd "$program"

readme_block() { sed -n "/^\`\`\`$1\$/,/^\`\`\`\$/p" "$package/README.md" | sed '1d;$d'; }

stet new . tool empty
stet add "$package" finance/spotter > added 2>&1 || { cat added; exit 1; }
if grep -E "unproved guard|may not terminate" added; then exit 1; fi

readme_block stet > src/main.stet
stet prove --thorough
stet run > printed
readme_block text | diff - printed
