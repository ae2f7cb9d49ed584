#!/bin/sh
# A file that repeats some piece of syntax 100,000 times is read in a moment. If anything took time
# in the square of its size, that would be minutes.
set -eu

mkdir site
ln -s away site/link
echo '--a: url(x)' > site/v.css
mkdir site/emptied
touch site/emptied/moved.png
echo '<img src=emptied/moved.png>' > site/q.html
for word in 'include' '#include a=' 'fetch' '$.get' 'w3-include-html=' 'import' 'require' 'url' ' --a:var' '"start_url":' 'asrcset=' 'srcset=' '<base ' 'a'; do
  for sign in '(' '[' '"' '`' '\' 'ñ' '/' '/../' '&' '%' '+"a"+' '(a,' '/${' '/"+' '=/"+' '}?>' '"./'; do
    WORD=$word SIGN=$sign awk 'BEGIN {
      printf "<a href=\047"
      for (i = 0; i < 100000; i++) printf "%s%s", ENVIRON["WORD"], ENVIRON["SIGN"]
      printf "\047>"
    }' > site/p.html
    cp site/p.html site/s.css
    timeout 20 "$PROGRAM" plan site > out || { echo "failed on $word$sign"; exit 1; }
  done
done
