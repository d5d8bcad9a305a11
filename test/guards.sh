#!/bin/sh
# An importer has to prove each guard that `stet check` leaves to the prover of claims, for its own
# types. That can fail there though it passes here, so the package mustn't leave any.
set -e
report=$(stet check -v 2>&1)
if echo "$report" | grep 'left to the prover'; then exit 1; fi

# The verdict would count such guards after the claims.
echo "$report" | grep -E "^check: passed; it didn't try [0-9,]+ claims, which"
