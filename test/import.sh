#!/bin/sh
# Adds the package to a new project, as the README says to, and proves programs that use it.
# That proves the package's claims again in a stricter way than its own `stet prove` does, and a
# program can't be released until they pass.
set -eu

package=$PWD
project=$(mktemp -d)
trap 'rm -rf "$project"' EXIT
cd "$project"
stet new . tool empty
stet add "$package" books/pageturner

# The README's example prints what its comments say.
sed -n '/^```stet$/,/^```$/p' "$package/README.md" | sed '/^```/d' > src/main.stet
sed -n 's|^  draw(book)  // ||p' src/main.stet > expected.txt
stet run > printed.txt
diff expected.txt printed.txt
stet prove
