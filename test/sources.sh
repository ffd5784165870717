#!/bin/sh
# Checks the rules about the package's source that the compiler doesn't.
set -eu

status=0
complain() {
  echo "$1"
  status=1
}

# validity.stet says why these two can stop a caller's release.
found=$(awk '
  /^[a-z]/ { declaration = $0 }
  declaration ~ /type [A-Za-z]*</ && /^  claim / && !/^  claim every pub method/ {
    print FILENAME ":" FNR ": a generic type has a claim on its values"
  }
  declaration ~ /^pub fn / && /^  proved require / {
    print FILENAME ":" FNR ": a pub function has a proved require"
  }
' *.stet)
test -z "$found" || complain "$found"

# A release only checks the calls that a program makes, and so does the proof that none panics.
for call in $(sed -n 's/^pub fn Rota\.\([a-z_0-9]*\).*/\1/p' *.stet); do
  for caller in every_call numbers; do
    grep -qF ".$call(" slow/callers/$caller.stet.in || complain "$caller doesn't call $call"
  done

  sed -n '/^fn make_call/,/^}/p; /^fn make_change/,/^}/p' laws.stet | grep -qF ".$call(" \
    || complain "make_call doesn't call $call"
done

# Users copy the README's examples, while the tests and slow/release.sh run those in demo/.
readme=$(sed 's|^import lib/turns|import turns|' README.md)
set -- demo/start.stet demo/reload.stet demo/job.stet
for demo; do
  case $readme in
    *"$(tail -n +2 "$demo")"*) ;;
    *) complain "README.md doesn't show $demo as it is" ;;
  esac
done

test "$(grep -c '^```stet' README.md)" = $# || complain "README.md has an example that isn't a demo"

exit $status
