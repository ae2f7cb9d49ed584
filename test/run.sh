#!/bin/sh
# Tries the built program, $PROGRAM, on what only a real disk has. It runs in an empty folder.
set -eu

expect_text() {
  [ "$(cat "$1")" = "$2" ] || { echo "expected '$2' in $1, but got: $(cat "$1")"; exit 1; }
}

odd=$(printf 'odd\377.png')
mkdir -p site/common site/tours site/food outside
echo '<img src="../common/año 1.png"><img src=../common/odd%FF.png><a href=../common/run.sh>' \
  > site/tours/index.html
echo '<link href="linked.css"><img src="away/x.png"><a href="../common/pipe">' > site/food/index.html
printf '\0' > 'site/common/año 1.png'
printf '\0' > "site/common/$odd"
echo 'include "lib.sh"' > site/common/run.sh
touch site/common/lib.sh site/common/linked.css outside/x.png
ln -s ../common/linked.css site/food/linked.css
ln -s ../../outside site/food/away
ln -s nowhere site/tours/lib.sh
mkfifo site/common/pipe
chmod 2750 site/common/run.sh
chmod 444 site/tours/index.html
touch -d 2020-01-01 'site/common/año 1.png'
picture=$(stat -c '%i %Y %h' 'site/common/año 1.png')

cp -a site original
ls -lRi --full-time site > before
"$PROGRAM" plan site > out
ls -lRi --full-time site | diff before -

"$PROGRAM" move site > out
expect_text site/tours/index.html '<img src="año%201.png"><img src=odd%FF.png><a href=run.sh>'
expect_text site/tours/run.sh 'include "lib-2.sh"'
test -f "site/tours/$odd"

# Permissions survive a correction, and a file that needs none is the very same file.
test "$(stat -c %a site/tours/run.sh)" = 2750
test "$(stat -c %a site/tours/index.html)" = 444
test "$(stat -c '%i %Y %h' 'site/tours/año 1.png')" = "$picture"

# Links and pipes stay, and so does what a link leads to.
test "$(ls -A site/common | tr '\n' ' ')" = 'linked.css pipe '
test "$(readlink site/tours/lib.sh)" = nowhere
test -f site/food/linked.css
test -f outside/x.png

ls -lRi --full-time site > before
"$PROGRAM" move site > out
ls -lRi --full-time site | diff before -

# An undo gives back every path, byte and permission, in a copy of the site too.
describe() (
  cd "$1"
  find . -printf '%p %y %m %l\n' -type f -exec cksum {} \; | LC_ALL=C sort
)
cp -a site copied
describe original > before
for folder in site copied; do
  "$PROGRAM" undo "$folder" > out
  describe "$folder" | diff before -
done
test "$(stat -c '%i %Y %h' 'site/common/año 1.png')" = "$picture"

# A link in the record's place isn't followed.
"$PROGRAM" move site > out
mv site/.nearby-undo outside/record
ln -s ../outside/record site/.nearby-undo
for command in move undo; do
  if "$PROGRAM" "$command" site > out 2>&1; then exit 1; fi
  grep -q 'damaged, so remove it' out
done

# Emptied folders go, whatever their names. One that has only a pipe or an empty folder left stays.
mkdir -p tidy/a "tidy/b/$odd" tidy/c tidy/d/empty
echo '<img src=../b/odd%FF.png/x><img src=../c/y><img src=../d/z>' > tidy/a/index.html
touch "tidy/b/$odd/x" tidy/c/y tidy/d/z
mkfifo tidy/c/pipe
describe tidy > before
"$PROGRAM" move tidy > out
test "$(ls tidy | tr '\n' ' ')" = 'a c d '
"$PROGRAM" undo tidy > out
describe tidy | diff before -

# Linux can still follow a link and an include line that step out of an emptied folder.
ln -s "../b/$odd/../../a/end.html" tidy/a/home
rm tidy/c/pipe
touch tidy/a/end.html
echo 'include "../c/../a/end.html"' > tidy/a/all.html
"$PROGRAM" move tidy > out
test -f tidy/a/x
test -f tidy/a/home
test -f "tidy/a/$(cut -d '"' -f 2 tidy/a/all.html)"

# A run stops at a page that's open for writing, and what's then written to it is kept.
mkdir -p open/a open/common
echo '<img src=../common/x.png>' > open/a/index.html
touch open/common/x.png
exec 3>> open/a/index.html
status=0
"$PROGRAM" move open > out 2>&1 3>&- || status=$?
test "$status" = 1
echo '<p>' >&3
exec 3>&-
test -f open/common/x.png
"$PROGRAM" move open > out
expect_text open/a/index.html "$(printf '<img src=x.png>\n<p>')"

# A run waits for a lock on its own folder or one above it, however it names its folder.
ln -s open/a way
for folder in open open/a; do
  status=0
  flock "$folder" timeout 0.5 "$PROGRAM" move way > out || status=$?
  test "$status" = 124
done
flock tidy timeout 20 "$PROGRAM" move way > out

# A removed folder comes back with its mode, owner and group. Only root can give one away.
mkdir -p team/a team/common/img
echo '<img src=../common/img/x.png>' > team/a/index.html
touch team/common/img/x.png
chown 1001:2002 team/common/img 2> /dev/null || true
chmod 700 team/common
chmod 2770 team/common/img
stat -c '%a %u %g' team/common team/common/img > before
"$PROGRAM" move team > out
test ! -e team/common
"$PROGRAM" undo team > out
stat -c '%a %u %g' team/common team/common/img | diff before -
