#!/bin/sh
set -eu
# Tests what a C user gets by following README.md. It runs in the package's folder.

# This stands in for README.md's out/, which may hold a real release.
out=dist/release
rm -rf $out
mkdir -p $out

# Prints README.md's block in one language. If there's none, it fails.
readme_block() {
  sed -n "/^\`\`\`$1\$/,/^\`\`\`\$/p" README.md | grep -v '^```'
}

# These commands make the release, and run the demo.
readme_block sh | sed -E "s#(^| )out#\\1$out#g" > $out/commands.sh
sh -e $out/commands.sh > $out/commands.txt
tail -n "$(wc -l < hosts/c/demo.expected)" $out/commands.txt | diff hosts/c/demo.expected -

readme_block c > $out/example.c
readme_block text > $out/example.expected
cc -O2 -Wall -Wextra -Werror -iquote $out $out/example.c $out/quarantine_rt.c $out/libquarantine.a \
  -pthread -o $out/example
$out/example > $out/example.txt
diff $out/example.expected $out/example.txt
