#!/bin/sh
set -eu
# Changes a function so that it breaks a rule, and expects the gate to refuse it for the right reason. So
# it notices if a claim is lost or loosened. It runs in the package's folder.

. test/edits.inc

# This also gives the prover proofs to reuse in this folder, which makes the rest several times quicker.
start "No change, which has to be accepted"
stet prove > report.txt 2>&1 || { cat report.txt && exit 1; }

change "Ignoring a new budget" '/^  @budget = budget$/d; /@ledger.note_budget(budget)/d'
unproved "this claim is false"

change "Missing a granule that starts inside the free" '/if next?.granule is some(held)/s/granule.contains(held.address)/held.address == granule.address/'
unproved "this claim is false"

change "Letting a granule run past the last address" '/granule.extent() - 1 >/d
  s/ or granule.address + granule.size > 1 << 64//'
unproved "granule.address + granule.size <= 1 << 64"

change "Losing a free's site" 's/@take_in(granule, site)/@take_in(granule, site % 1024)/'
unproved "was_accepted(old self, self, granule, site)"

change "Giving a site to a free that has none" 's/@take_in(granule, 0)/@take_in(granule, 1)/'
unproved "was_accepted(old self, self, granule, 0)"

change "Rejecting a size that just fits" 's/granule.size > max_bytes - @total/granule.size >= max_bytes - @total/'
unproved "was_rejected(old self, self, granule, reason)"

change "Explaining by a later free that has another tag" '/if granule.tag != tag and matches > 0/d'
unproved "(found.granule.tag == tag) == (found.matches > 0)"

change "Dating a free by its renewal" 's/freed_at: arrival.freed_at/freed_at: arrival.aged_from/'
unproved "held.has(found.free())"

# These change release's claim along with its code, so that only the ledger can object.
change "Releasing at the budget" 's/@total <= @budget/@total < @budget or OLD @total == 0/
  /claim/s/OLD/old/; s/OLD //'
unproved "@bytes() > @budget"

change "Releasing a tick early" 's/+ @min_age <= now/+ @min_age <= now + 1/
  s/now - oldest.aged_from < @min_age/@min_age > 0 and now - oldest.aged_from < @min_age - 1/'
unproved "@aged_from[0] + @min_age <= @now"

change "Releasing a renewed granule by the age of its free" 's/@queue\[0\].aged_from +/@queue[0].freed_at +/
  s/now - oldest.aged_from/now - oldest.freed_at/'
unproved "@aged_from[0] + @min_age <= @now"

echo "Each edit that breaks a rule was refused."
