#!/bin/sh
# Fails if any guard in the package is left to the prover of claims. `stet prove` accepts such a
# guard here, but in generic code it stops an importer's release, and anywhere it makes `stet add`
# prove the package's claims. See unreachable.stet for what to write instead.
set -eu
report=$(stet check fairqueue.stet -v 2>&1) || { echo "$report"; exit 1; }
! echo "$report" | grep -E 'left to the prover of claims|that needs? claims'
