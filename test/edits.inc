# The helpers of the two refused_*.sh scripts, which break a rule in a copy of the library.

package=$PWD
copy=$(mktemp -d)
trap 'rm -rf "$copy"' EXIT
cd "$copy"

start() {
  echo "$1"
  for name in package.stet address_map.stet history.stet ledger.stet quarantine.stet README.md hosts test; do
    cp -R "$package/$name" .
  done

  # Stet only keeps this folder while some proof takes a long search.
  if [ -d "$package/proofs" ]; then cp -R "$package/proofs" .; fi
}

# These two name the edit, and then make it.
add() {
  start "$1"
  cat >> quarantine.stet
}

change() {
  start "$1"
  sed "$2" "$package/quarantine.stet" > quarantine.stet
}

# Expects a command to fail, and to print these words.
refused_by() {
  words=$1
  shift
  if "$@" > report.txt 2>&1; then echo "  It was accepted." && exit 1; fi
  grep -qF -- "$words" report.txt || { cat report.txt && exit 1; }
}

unproved() { refused_by "$1" stet prove; }
