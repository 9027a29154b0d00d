#!/bin/sh
# Fails if any guard in the package is left to the prover of claims. `stet prove` accepts such a
# guard here, but in generic code it stops an importer's release, and anywhere it makes `stet add`
# prove the package's claims. See unreachable.stet for what to write instead.
# Each module is checked by itself too, since a guard that only shows then also slows `stet add`.
set -eu
for module in $(grep -L '^part of' ./*.stet | grep -v package.stet); do
  report=$(stet check "$module" -v 2>&1) || { echo "$report"; exit 1; }
  if echo "$report" | grep -E 'left to the prover of claims|that needs? claims|warning: unproved'; then
    exit 1
  fi
done
