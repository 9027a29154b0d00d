#!/bin/sh
# Releases the demo in a new project, with only its import changed, and runs it.
set -eu
. test/support/importer.sh

sed 's|^import fairqueue |import local/fairqueue |' "$package/demo/main.stet" >src/main.stet
release_and_run

for title in \
  "One queue of 640" \
  "64 queues of 10, in hands of 4" \
  "The same, when the flood's requests take 400ms" \
  "And with at most 2 of the 4 places for each caller"
do
  printf '%s\n  crawler: SCORE\n  customers: SCORE\n' "$title"
done >expected

# The scores and reports depend on a real clock and a random secret, so demo/main.tests checks those.
sed -E -e '/^crawler is flooding |^  customer [0-9]+ shares /d' \
  -e 's/[1-9][0-9]* started, [0-9]+ refused, longest wait [0-9]+ ms$/SCORE/' printed | diff expected -
