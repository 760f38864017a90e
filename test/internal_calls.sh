#!/bin/sh
# Keeps the index's proofs out of importers' releases. See the comment in pairseq.stet.
if grep -nE '^pub (inline )?fn' core/*.stet core/*/*.stet |
  grep -vE '^core/(sequence|vocabulary).stet:'; then
  echo "only core/sequence.stet and core/vocabulary.stet may have pub functions, so make these internal" >&2
  exit 1
fi
