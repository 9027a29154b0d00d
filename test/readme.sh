#!/bin/sh
# Releases README.md's example in a new project, and checks that it prints what README.md shows.
set -eu
. test/support/importer.sh

# Prints README.md's block of code in the language $1.
block() { sed -n "/^\`\`\`$1\$/,/^\`\`\`\$/p" "$package/README.md" | grep -v '^```'; }

block stet >src/main.stet
block text >expected
release_and_run
diff expected printed
stet run src/main.stet | diff expected -
