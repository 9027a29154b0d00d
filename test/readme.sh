#!/bin/sh
# Releases README.md's example in a new project, and runs it.
set -eu
. test/support/importer.sh

sed -n '/^```stet$/,/^```$/p' "$package/README.md" | grep -v '^```' >src/main.stet
release_and_run

cat >expected <<'END'
refused page 7
crawler is flooding
running checkout
running page 1
running page 2
running page 3
running page 4
running page 5
running page 6
END

# The order of the turns depends on times from a real clock.
{ head -n 2 printed; tail -n +3 printed | sort; } | diff expected -
