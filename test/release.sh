#!/bin/sh
set -eu
# Tests what a C user gets by following README.md: its example, and a release's imports and header. It runs in
# the package's folder.

out=dist/release
. test/readme.inc

# ---- README.md's example ----

run_readme_commands
readme_block text > $out/example.expected
tail -n "$(wc -l < $out/example.expected)" $out/commands.txt | diff $out/example.expected -

# It has no warnings either, and prints nothing else.
compile $out/example.c example
$out/example > $out/example.txt
diff $out/example.expected $out/example.txt

# ---- The imports ----

# quarantine_use_allocator replaces the first four of these, as own_memory_tests.c checks. The rest never
# allocate, and only a call that aborts uses abort or writev. Any other function that the library called
# might come back into the allocator, or be one that a sandbox forbids.
may_call='malloc|calloc|realloc|free|abort|memcpy|memmove|memset|writev|__stack_chk_fail'
echo 'unsigned long quarantine_Ticks_now(unsigned long previous) { return previous; }' > $out/ticks.c
compile $out/ticks.c alone.so -fPIC -shared
nm -Du $out/alone.so > $out/imports.txt
if grep ' U ' $out/imports.txt | grep -Ev " U ($may_call)(@|\$)"; then
  echo 'That may allocate, or be forbidden.' && exit 1
fi

# ---- The header ----

# The header gives each claim's verdict, and mustn't doubt what README.md calls proved. Stet lists a
# `claim every method` there as not proved, even when it is. The owner accepts that for this one alone,
# so state any other such rule in ledger.stet.
awk '/^\/\/ Claims .*:$/ { heading = $0; next }
  !/^\/\/ - / { heading = "" }
  heading && heading != "// Claims proved about the Stet source:" { print heading; print }' $out/quarantine.h |
  sed 's/ (author.s comment: .*//' > $out/doubted.txt
diff - $out/doubted.txt <<'END'
// Claims stated in the Stet source, and not proved:
// - `every method except [set_budget, set_history_limit] { @budget == old @budget and @min_age == old @min_age and @history.limit == old @history.limit and if Ticks.now never called { identical(@ledger, old @ledger) } }`
END

# These two limits are the ones that README.md gives for the tick callback.
sed -n '/^\/\/ Limits of those proofs:$/,/^[^/]/p' $out/quarantine.h | grep '^// -' | sort -u > $out/limits.txt
diff - $out/limits.txt <<'END'
// - A claim's proof is qualified: assuming that `Ticks.now` returns.
// - A claim's proof is qualified: if the code that its host hands over keeps to it.
END

# A fault handler calls this, so it mustn't use the heap, call the host or have any way to stop.
grep -q '^// Quarantine.explain finishes' $out/quarantine.h || { echo 'explain may not finish.' && exit 1; }

# The proofs stop a method from putting a second quarantine in the place of `self`, but they wouldn't
# notice any other function that did so. These are the only calls that can change one. Before you add
# to them, make sure that the new call can't get hold of a second.
sed 's/const quarantine_Quarantine \*//g' $out/quarantine.h |
  sed -En 's/^[^/#(]*[ *](quarantine_[A-Za-z0-9_]+\(.*quarantine_Quarantine.*\));$/\1/p' > $out/edits.txt
diff - $out/edits.txt <<'END'
quarantine_Quarantine_new(uint64_t budget, uint64_t min_age, quarantine_Quarantine *result)
quarantine_Quarantine_set_budget(quarantine_Quarantine *self, uint64_t budget)
quarantine_Quarantine_set_history_limit(quarantine_Quarantine *self, uint64_t limit)
quarantine_Quarantine_hold(quarantine_Quarantine *self, const quarantine_Granule *granule)
quarantine_Quarantine_hold_with_site(quarantine_Quarantine *self, const quarantine_Granule *granule, uint64_t site)
quarantine_Quarantine_renew(quarantine_Quarantine *self, uint64_t address)
quarantine_Quarantine_release(quarantine_Quarantine *self)
quarantine_drop_Quarantine(quarantine_Quarantine *value)
END
