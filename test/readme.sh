#!/bin/sh
# Runs README.md's example, and checks that it prints what's shown below it.
set -eu

# Prints README.md's first code block in this language.
block() {
  awk -v opening="\`\`\`$1" '$0 == opening { inside = 1; next } inside && /^```/ { exit } inside' \
    README.md
}

mkdir -p tmp
folder=$(mktemp -d tmp/readme_XXXXXX)
trap 'rm -rf "$folder"' EXIT

# `stet add` takes minutes, so this imports the package by the name that it has in its own project.
block stet | sed 's|^import local/deletion|import deletion|' > "$folder/main.stet"
block text > "$folder/expected.txt"
stet run "$folder/main.stet" > "$folder/printed.txt"
diff "$folder/expected.txt" "$folder/printed.txt"
