#!/bin/sh
# Tries the built program, $PROGRAM, on a real disk. It runs in an empty folder.
set -eu

mkdir -p site/common
echo '<p>' > site/index.html
touch site/common/old.css
mkfifo site/common/pipe
"$PROGRAM" plan site > out
grep -qx '  common/old.css' out
