#!/bin/sh
# Follows README.md's example as a new user would, and checks that it prints what's shown.
set -e

BURST=$PWD
work=$(mktemp -d)
trap 'rm -rf "$work"' EXIT

# Prints README.md's block of code in one language.
block() { sed -n "/^\`\`\`$1\$/,/^\`\`\`\$/p" "$BURST/README.md" | sed '1d;$d'; }

cd "$work"
eval "$(block sh)"
block stet > src/main.stet
stet run > "$work/printed"
block text | diff - "$work/printed"
