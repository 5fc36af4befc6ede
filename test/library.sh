#!/bin/sh
set -eu
# Builds the library for C, and tests it through its header. It runs in the package's folder.

out=dist/library
stet build --lib c quarantine.stet -o $out

# Compiles a program in test/c/, with any more flags that follow its name, and runs it.
run() {
  name=$1
  shift
  cc -O2 -Wall -Wextra -Werror -iquote $out "test/c/$name.c" $out/quarantine_rt.c $out/libquarantine.a \
    -pthread "$@" -o "$out/$name"
  "$out/$name"
}

run library_tests -Wl,--wrap=getentropy

# The memory figures come from README.md's own text.
bytes_each() { sed -n "s/^$1.* \([0-9]*\) bytes for each .*/\1/p" README.md; }

figures="-DBYTES_EACH=$(bytes_each 'The records take')
  -DHISTORY_BYTES_EACH=$(bytes_each 'The history takes')
  -DHISTORY_SPARE_KIB=$(sed -n 's/^The history takes.* up to \([0-9]*\) KiB more.*/\1/p' README.md)"

run memory_size_tests $figures
run no_memory_tests $figures
