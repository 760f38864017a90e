#!/bin/sh
# Runs each example in README.md, and compares what it prints with the block that follows it.
set -e
folder=tmp/readme
rm -rf $folder
mkdir -p $folder
awk -v folder=$folder '
  /^```stet/ { count++; file = folder "/example" count ".stet"; next }
  /^```text/ { file = folder "/example" count ".txt"; next }
  /^```/ { file = "" }
  file { sub("scope/pairseq", "pairseq"); print > file }
' README.md

for example in $folder/*.stet; do
  stet run "$example" | diff "${example%.stet}.txt" -
done
