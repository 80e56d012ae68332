#!/bin/sh
# Runs each example in README.md. It has to print exactly the text block that follows it.
set -eu

trap 'rm -rf tmp/readme' EXIT
mkdir -p tmp/readme
awk '
  /^```stet$/ { file = "tmp/readme/example" ++count ".stet"; next }
  /^```text$/ { file = "tmp/readme/example" count ".txt"; next }
  /^```$/ { file = "" }
  file { sub("you/schemaviews", "schemaviews"); print > file }
' README.md

for example in tmp/readme/*.stet; do
  stet run "$example" > tmp/readme/printed
  diff "${example%.stet}.txt" tmp/readme/printed
done
