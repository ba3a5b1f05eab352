#!/bin/sh
# Runs the README's example in a new project, and checks that it prints what the README shows.
set -eu

package=$PWD
folder=$(mktemp -d)
trap 'rm -rf "$folder"' EXIT

# Prints the README's block of this kind, without its fences.
block() { sed -n "/^\`\`\`$1\$/,/^\`\`\`\$/p" "$package/README.md" | sed '1d;$d'; }

stet new "$folder/app" tool empty
cd "$folder/app"
stet add "$package" local/placetable
block stet > src/main.stet
stet run src/main.stet > "$folder/printed"
block text | diff - "$folder/printed"
