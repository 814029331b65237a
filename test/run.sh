#!/bin/sh
# Runs the built program on real files.
set -eu

echo 'display: show' > lists
printf 'var m = "Hello, " + name;\r\nshow(m);' > 'old tool.js'
printf 'var m = tr("Hello, {0}", name);\r\nshow(m);' > expected
cp 'old tool.js' written.js
chmod 750 written.js

# The diff applies, even with a space in the name, CR LF and no final line break.
"$PROGRAM" --functions lists 'old tool.js' > change.diff
patch --binary -p0 < change.diff
cmp expected 'old tool.js'

# Writing gives the same file, and keeps its permissions.
"$PROGRAM" --functions lists --write written.js
cmp expected written.js
test -x written.js

"$PROGRAM" --functions lists written.js > change.diff
test ! -s change.diff

# Replacing a file parts it from its hard links, so each name that's given has to be written.
echo 'show("Hi");' > first.js
ln first.js second.js
ln -s first.js link.js
"$PROGRAM" --functions lists --write link.js first.js second.js
test -L link.js
for name in link.js first.js second.js; do
  echo 'show(tr("Hi"));' | cmp - "$name"
done
