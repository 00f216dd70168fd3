#!/bin/sh
# Fails unless programs that import the package can be released, and print what they should.
#
# A release proves the package's claims again, for just the code that the program uses, and without
# proofs/found/. So a proof can pass in this folder, and still fail there.
set -eu

package=$(cd "$(dirname "$0")/.." && pwd)
scratch=$(mktemp -d)
trap 'rm -rf "$scratch"' EXIT
status=0

# Prints the nth example in README.md.
example() {
  awk -v wanted="$1" '/^```/ { n += /stet/; inside = /stet/; next } inside && n == wanted' \
    "$package/README.md"
}

# Prints a program in this folder, importing the package by the name that README.md gives it.
program() { sed 's|^import borrowing|import library/borrowing|' "$package/slow/$1.stet"; }

# Takes a name, a program and its lines of output. It does what a new user would, so each program
# gets a project of its own and an empty cache.
check() {
  name=$1 program=$2
  shift 2
  if (
    export STET_CACHE="$scratch/$name.cache"
    stet new "$scratch/$name" tool empty && cd "$scratch/$name" &&
      stet add "$package" library/borrowing &&
      printf '%s\n' "$program" > src/main.stet &&
      stet release &&
      out/main > "$scratch/printed" && printf '%s\n' "$@" | diff - "$scratch/printed"
  ) > "$scratch/log" 2>&1; then
    echo "$name: released"
  else
    cat "$scratch/log"
    echo "$name: FAILED"
    status=1
  fi
}

# A call that's added later has to be tried too.
declared='^pub (inline )?fn (Builder|History|Period|Season)\.([a-z_]+).*'
for call in $(sed -En "s/$declared/\3/p" "$package"/*.stet); do
  if ! program every_call | grep -q "\.$call("; then
    echo "slow/every_call.stet doesn't call $call"
    status=1
  fi
done

check first_example "$(example 1)" "3" "2027-01-05 516 COX" "512: 2" "516: 1"
check second_example "$(example 2)" "6" "516: 0 to 2" "512: 1 to 2"
check every_call "$(program every_call)" \
  "a loan on 2027-01-01 can't follow one on 2027-01-20" \
  "[4, 2, 2, 2, 2, 1, 3, 3]" "[3, 3, 2, 2, 2, 2]"
check own_claims "$(program own_claims)" "1 0"
exit $status
