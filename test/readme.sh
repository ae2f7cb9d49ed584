#!/bin/sh
# Runs README.md's example. Its sh blocks have to print just what its text blocks show.
set -eu

blocks() {
  awk -v opening="\`\`\`$1" '/^```/ { inside = ($0 == opening); next } inside' \
    "$(dirname "$0")/../README.md"
}

nearby() { "$PROGRAM" "$@"; }

blocks sh > example
blocks text > expected
test -s expected
. ./example > out
diff expected out
