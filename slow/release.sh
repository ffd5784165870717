#!/bin/sh
# Adds the package to a new project, as a user would, and releases programs that call it. They're
# the README's examples and those in callers/, whose names end in .in to keep them out of this
# project. Each says what it should print in comments that begin "Prints: ". It takes a few minutes.
set -eu

package=$(cd "$(dirname "$0")/.." && pwd)
work=$(mktemp -d)
trap 'rm -rf "$work"' EXIT

# This checks that the README's examples are just the demos that are released below.
(cd "$package" && sh test/sources.sh)

stet new "$work/caller" tool empty
cd "$work/caller"
stet add "$package" lib/turns

# Prints a demo as the README shows it.
readme_example() {
  sed 's|^import turns|import lib/turns|' "$package/demo/$1.stet"
}

# Makes the ordinary build and the release of the program on standard input.
build_both() {
  cat > src/main.stet
  stet build
  stet release
}

# The same, and fails unless both print just what the program's comments say.
check_both() {
  build_both
  sed -n 's|.*// Prints: ||p' src/main.stet > "$work/expected"
  for program in tmp/main out/main; do
    $program > "$work/printed"
    diff "$work/expected" "$work/printed"
  done
}

readme_example start | check_both
readme_example reload | check_both

for caller in "$package"/slow/callers/*.stet.in; do
  echo "Releasing $(basename "$caller")"
  check_both < "$caller"
done

echo "Releasing every_call.stet.in without its claims"
grep -v '^ *claim ' "$package/slow/callers/every_call.stet.in" | check_both

# The job has to be allowed to edit its save, and what it prints depends on its earlier runs.
awk '{ print } /^limits / { print "  may edit rota.json" }' package.stet > "$work/package.stet"
mv "$work/package.stet" package.stet
readme_example job | build_both
for job in tmp/main out/main; do
  for run in $(seq 10); do $job > "$work/run$run"; done
  rm rota.json

  printf '%s\n' a b a a a a a a a a | diff - "$work/run1"
  printf '%s\n' a c a a a a a a a a | diff - "$work/run2"
  test "$(sort "$work"/run* | uniq -c | awk '{ printf "%s=%s ", $2, $1 }')" = 'a=90 b=9 c=1 '
done
