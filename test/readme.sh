#!/bin/sh
# Runs each example in README.md. It has to print what its comments say, as far as any "…".
set -eu

trap 'rm -rf tmp/readme' EXIT
mkdir -p tmp/readme
awk '
  /^```stet$/ { file = "tmp/readme/example" ++count ".stet"; next }
  /^```$/ { file = "" }
  file { sub("you/schemaviews", "schemaviews"); print > file }
' README.md

for example in tmp/readme/*.stet; do
  printed=$(stet run "$example")
  sed -n '/Console\.print/ { s/….*//; s|.*  // ||p; }' "$example" | while IFS= read -r expected; do
    case $printed in
      *"$expected"*) echo "$example printed $expected" ;;
      *) echo "$example didn't print $expected"; exit 1 ;;
    esac
  done
done
