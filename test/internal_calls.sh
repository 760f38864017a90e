#!/bin/sh
# Keeps the index's proofs out of importers' releases. See the comment in pairseq.stet.
if grep -nE '^pub (inline )?fn' core/*.stet core/proofs/*.stet | grep -v '^core/sequence.stet:'; then
  echo "only core/sequence.stet may have pub functions, so make these internal" >&2
  exit 1
fi
