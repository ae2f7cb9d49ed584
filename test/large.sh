#!/bin/sh
# Moves a large site, in a run that's killed partway and a run that finishes it. Each page has a
# style and a picture of its own, and one more page begins a long chain of includes. Then
# it takes the move back in the same way.
set -eu
count=${COUNT:-3000}

mkdir -p site/common site/chain
seq -f site/page%.0f "$count" | xargs mkdir
awk -v count="$count" '
function put(path, text) { path = "site/" path; print text > path; close(path) }
BEGIN {
  for (i = 1; i <= count; i++) {
    put("page" i "/index.html", "<link href=../common/s" i ".css>")
    put("common/s" i ".css", "url(p" i ".png) url(base.png)")
    put("common/p" i ".png", i)
    put("common/link" i, "include \"link" (i % count + 1) "\"")
  }
  put("common/base.png", "base")
  put("chain/index.html", "<a href=../common/link1>")
}'

cp -a site original
"$PROGRAM" move site > out &
mover=$!
while kill -0 "$mover" 2> /dev/null && [ ! -e site/base.png ]; do sleep 0.01; done
kill -9 "$mover" 2> /dev/null || true
wait "$mover" || true

"$PROGRAM" move site > out
test ! -e site/common
test "$(ls -A site/chain | wc -l)" = $((count + 1))
test "$(ls -A "site/page$count" | wc -l)" = 3
test "$(cat "site/page$count/index.html")" = "<link href=s$count.css>"
test "$(cat "site/page$count/s$count.css")" = "url(p$count.png) url(../base.png)"
"$PROGRAM" plan site | tail -n 1 | grep -qx '0 files would move.'

"$PROGRAM" undo site > out &
undoer=$!
while kill -0 "$undoer" 2> /dev/null && [ ! -e site/common/base.png ]; do sleep 0.01; done
kill -9 "$undoer" 2> /dev/null || true
wait "$undoer" || true

# The first may have finished before it was killed.
if [ -e site/.nearby-moves ]; then "$PROGRAM" undo site > out; fi
diff -r original site
