#!/bin/sh
# Runs README.md's example, and compares what it prints with what README.md shows. It imports the
# package from this folder, since adding it to a new program is slow. slow/importer.sh does that.
set -eu

mkdir -p tmp
example=$(mktemp -d tmp/readme_XXXXXX)
trap 'rm -rf "$example"' EXIT

readme_block() { sed -n "/^\`\`\`$1\$/,/^\`\`\`\$/p" README.md | sed '1d;$d'; }

readme_block stet | sed 's|^import finance/spotter|import spotter|' > "$example/main.stet"
stet run "$example/main.stet" > "$example/printed"
readme_block text | diff - "$example/printed"
