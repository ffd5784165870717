#!/bin/sh
# Adds the package to a new project, as a user would, and releases programs that call it. They're
# the README's examples and those in callers/, whose names end in .in to keep them out of this
# project. It takes a few minutes.
set -eu

package=$(cd "$(dirname "$0")/.." && pwd)
work=$(mktemp -d)
trap 'rm -rf "$work"' EXIT

stet new "$work/caller" tool empty
cd "$work/caller"
stet add "$package" lib/turns

# Prints the README's nth block of Stet.
readme_example() {
  awk -v wanted="$1" '/^```/ { is_wanted = $0 == "```stet" && ++seen == wanted; next } is_wanted' \
    "$package/README.md"
}

# Makes the ordinary build and the release of the program on standard input.
build_both() {
  cat > src/main.stet
  stet build
  stet release
}

# Runs a program, and fails unless it prints just this text.
expect_output() {
  "$1" > "$work/printed"
  printf '%s\n' "$2" | diff - "$work/printed"
}

expect_of_both() {
  expect_output tmp/main "$1"
  expect_output out/main "$1"
}

readme_example 1 | build_both
expect_of_both 'a b a a b a a
a
b'

readme_example 2 | build_both
expect_of_both 'a a a a
b a b b'

build_both < "$package/slow/callers/numbers.stet.in"
expect_of_both 'preview [1, 2, 1, 3, 1, 2, 1, 2, 1, 3]
turns [1, 2, 1]
turns [3, 2]
1 has -0.5
3 has 0.4
4 has 0.1
cycle 10
skipped [10, 8, 2]
turns [3, 1, 3, 1, 3]'

build_both < "$package/slow/callers/records.stet.in"
expect_of_both '[80, 81, 80, 80, 81, 80, 80]'

build_both < "$package/slow/callers/removing_everyone.stet.in"
expect_of_both 'a
d has 0
c has 0.2
b has 0.3
a has -0.5
b c a b a c'

build_both < "$package/slow/callers/refusals.stet.in"
expect_of_both 'nobody
[]
unknown_member
duplicate_member
not_a_save
unknown_version'

build_both < "$package/slow/callers/claimed_optionals.stet.in"
expect_of_both '7'

build_both < "$package/slow/callers/claimed_arrays.stet.in"
expect_of_both '[80, 90, 80, 80, 90, 80, 80]'

build_both < "$package/slow/callers/unrelated_claim.stet.in"
expect_of_both 'ab cd ab ab cd ab ab'

build_both < "$package/slow/callers/claims_on_calls.stet.in"
expect_of_both "$(yes 'true 5' | head -n 4)"

every_call=$package/slow/callers/every_call.stet.in
grep -v '^ *claim ' "$every_call" | build_both
expect_of_both 'done'

build_both < "$every_call"
expect_of_both 'done'

# The job has to be allowed to edit its save.
awk '{ print } /^limits / { print "  may edit rota.json" }' package.stet > "$work/package.stet"
mv "$work/package.stet" package.stet
readme_example 3 | build_both
for job in tmp/main out/main; do
  expect_output $job "$(printf '%s\n' a b a a a a a a a a)"
  expect_output $job "$(printf '%s\n' a c a a a a a a a a)"
  rm rota.json

  for _ in $(seq 10); do $job; done > "$work/turns"
  test "$(sort "$work/turns" | uniq -c | awk '{ printf "%s=%s ", $2, $1 }')" = 'a=90 b=9 c=1 '
  rm rota.json
done
