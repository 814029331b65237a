#!/bin/sh
# Runs the built program on real files.
set -eu

echo 'display: show' > lists
printf 'var m = "Hello, " + name;\r\nshow(m);' > 'old tool.js'
printf 'var m = tr("Hello, {0}", name);\r\nshow(m);' > expected
cp 'old tool.js' written.js
chmod 750 written.js

# The diff applies, even with a space in the name, CR LF and no final line break.
"$PROGRAM" --functions lists 'old tool.js' > change.diff
patch --binary -p0 < change.diff
cmp expected 'old tool.js'

# Writing gives the same file, and keeps its permissions.
"$PROGRAM" --functions lists --write written.js
cmp expected written.js
test -x written.js

"$PROGRAM" --functions lists written.js > change.diff
test ! -s change.diff

# Replacing a file parts it from its hard links, so each name that's given has to be written.
echo 'show("Hi");' > first.js
ln first.js second.js
ln -s first.js link.js
"$PROGRAM" --functions lists --write link.js first.js second.js
test -L link.js
for name in link.js first.js second.js; do
  echo 'show(tr("Hi"));' | cmp - "$name"
done

# A write that runs out of room, and is then run again, gives what one run would have.
cat > words.js <<'END'
var WAIT = "Please wait ", CANT = "Could not ";
function e(n) { show(CANT + "open " + n); }
END
echo 'function f(n) { show(WAIT); show(WAIT + "for " + n); }' > a.js
seq -f '// pad %g' 500 >> a.js
report=$(trap '' XFSZ; ulimit -f 1; "$PROGRAM" -f lists --write words.js a.js 2>&1 || echo "exit $?")
echo "$report" | grep -q '^exit 3$'
report="$report $("$PROGRAM" -f lists --write words.js a.js 2>&1)"
grep -qF 'tr("Please wait for {0}", n)' a.js
echo "$report" | grep -qF '"Could not open {0}" has a copy'
echo "$report" | grep -qF '"Please wait for {0}" has a copy'

# The same goes for more sources than can be kept open.
mkdir many
for n in $(seq 100); do echo 'show("Hi");' > "many/$n.js"; done
seq -f '// pad %g' 500 >> many/50.js
(trap '' XFSZ; ulimit -n 40; ulimit -f 1; "$PROGRAM" -f lists --write many/*.js 2>&1 || echo "exit $?") |
  grep '^exit 3$'
test "$(cat many/*.js | grep -cF 'show("Hi");')" = 100
(ulimit -n 40; "$PROGRAM" -f lists --write many/*.js)
test "$(cat many/*.js | grep -cF 'show(tr("Hi"));')" = 100
test "$(ls -A many | wc -l)" = 100
