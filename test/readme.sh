#!/bin/sh
# Runs each of README.md's examples, and compares what it prints with the text that's below it.
set -e
dir=tmp/readme
rm -rf $dir
mkdir -p $dir
trap 'rm -rf $dir' EXIT

# In this folder, the package is imported by its own name.
awk -v dir=$dir '
  /^```stet/ { file = dir "/example" ++count ".stet"; next }
  /^```text/ { file = dir "/example" count ".txt"; next }
  /^```/ { file = "" }
  file { sub("local/spareparts", "spareparts"); print > file }
' README.md

for example in $dir/*.stet; do
  stet run "$example" > $dir/printed
  diff "${example%.stet}.txt" $dir/printed
done
