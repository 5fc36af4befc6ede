#!/bin/sh
set -eu
# Builds the library for C, and runs the C programs against it. It runs in the package's folder.

stet build --lib c quarantine.stet -o dist/c

compile() {
  name=$1
  shift
  cc -O2 -Wall -Wextra -Werror -iquote dist/c "hosts/c/$name.c" dist/c/quarantine_rt.c \
    dist/c/libquarantine.a -pthread "$@" -o "dist/$name"
}

compile demo
dist/demo > dist/demo.txt
diff hosts/c/demo.expected dist/demo.txt

compile demo_tests
dist/demo_tests

compile tests -Wl,--wrap=getentropy
dist/tests

without_malloc=-Wl,--wrap=malloc,--wrap=calloc,--wrap=realloc,--wrap=free

compile own_memory $without_malloc
dist/own_memory

compile own_memory_tests $without_malloc
dist/own_memory_tests

bytes_each() { sed -n "s/^$1.* \([0-9]*\) bytes for each .*/\1/p" README.md; }

compile record_size -DBYTES_EACH="$(bytes_each 'The records take')" \
  -DHISTORY_BYTES_EACH="$(bytes_each 'The history takes')" \
  -DHISTORY_SPARE_KIB="$(sed -n 's/^The history takes.* up to \([0-9]*\) KiB more.*/\1/p' README.md)"
dist/record_size
