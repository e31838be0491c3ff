#!/bin/sh
# Follows README.md's first example in a new folder, and expects the output that it shows.
set -e
package=$PWD
block() { awk -v fence="\`\`\`$1" '$0 == fence { on = 1; next } on && /^```/ { exit } on' "$package/README.md"; }
work=$(mktemp -d)
trap 'rm -rf "$work"' EXIT
cd "$work"
eval "$(block sh | sed 's|\.\./dispatcher|"$package"|')"
block stet > src/main.stet
stet run > "$work/printed"
block text | diff - "$work/printed"
