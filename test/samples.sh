#!/bin/sh
set -eu
# Tests the three samples in hosts/c/ against a release. It runs in the package's folder.

out=dist/samples
. test/readme.inc
run_readme_commands

# ---- demo.c ----

compile hosts/c/demo.c demo
$out/demo > $out/demo.txt
diff test/c/demo.expected $out/demo.txt

compile test/c/demo_tests.c demo_tests
$out/demo_tests

# ---- own_memory.c ----

compile test/c/own_memory_tests.c own_memory_tests -Wl,--wrap=malloc,--wrap=calloc,--wrap=realloc,--wrap=free
$out/own_memory_tests

# ---- process_malloc.c ----

# The tests aim at the edges of the sample's limits, so the two files have to agree on them.
grep '^enum { BUDGET' hosts/c/process_malloc.c > $out/limits.txt
grep '^enum { BUDGET' test/c/process_malloc_tests.c | diff $out/limits.txt -

compile hosts/c/process_malloc.c malloc.so -fPIC -shared

# These programs misuse blocks on purpose, so the compiler mustn't know what malloc and free do.
cc -fno-builtin test/c/process_malloc_tests.c -pthread -o $out/process_malloc_tests
cc -fno-builtin test/c/load_plugins.c -o $out/load_plugins

LD_PRELOAD=$out/malloc.so $out/process_malloc_tests

# The loader allocates for thread-local data once a program has loaded enough plugins that have some. Unlike
# own_memory_tests.c, this sees a malloc that the C library or the loader makes on the library's behalf.
echo '__thread int state;' | cc -fPIC -shared -x c - -o $out/plugin.so
for n in $(seq 50); do cp $out/plugin.so "$out/plugin_$n.so"; done
LD_PRELOAD=$out/malloc.so $out/load_plugins $out/plugin_*.so 2> $out/plugins.txt || echo "exit $?" >> $out/plugins.txt
echo 'a free was rejected' | diff - $out/plugins.txt
