#!/bin/sh
# An importer has to prove each guard that `stet check` leaves to the prover of claims, for its own
# types. That can fail there though it passes here, so the package mustn't leave any.
set -e
report=$(stet check -v 2>&1)
if ! echo "$report" | grep -Eq '^Guards +[0-9,]+ proved, 0 remain'; then
  echo "$report" | grep -E '^Guards|left to the prover'
  exit 1
fi
