#!/usr/bin/env bash
# Runs README.md's example against the built server, and compares what it prints with what's shown.
set -euo pipefail

if ! command -v jq > /dev/null || ! curl --json '{}' --version > /dev/null 2>&1; then
  echo "The example needs jq, and a curl that has --json." > "$SKIP_FILE"
  exit 0
fi

# Prints the README's fenced block in this language.
block() { sed -n '/^```'"$1"'$/,/^```$/{/^```/!p;}' "$(dirname "$0")/../README.md"; }

block bash > example.sh
block json > expected.txt
test -s expected.txt

"$PROGRAM" > server.log 2>&1 &
trap 'kill $!' EXIT
curl -sS --retry 30 --retry-connrefused --retry-delay 1 "$URL/healthz" > /dev/null 2>&1

bash -euo pipefail example.sh > printed.txt
diff expected.txt printed.txt
