#!/bin/sh
# Runs the built program, $PROGRAM, on a long list, a deep tree and large files.
set -eu

repeated='t/{{for n in numbers}}{{n}}'
deep=deep/$(seq -s/ 300)
mkdir -p "$repeated" "t/$deep"
echo '{{name}} {{n}}' > "$repeated/file"
ln -s file "$repeated/link"
echo '{{name}}' > "t/$deep/file"
yes 'hello, {{name}}' | head -n 500000 > t/text
head -c 50000000 /dev/urandom > t/noise
head -c 1000000 /dev/zero > t/zeros
(printf '\377\376' && head -c 50000000 /dev/zero) > t/utf16
echo "{\"name\": \"shop\", \"numbers\": [$(seq -s, 5000)]}" > answers

"$PROGRAM" t answers app

[ "$(find app -type l | wc -l)" = 5000 ]
[ "$(cat app/5000/link)" = 'shop 5000' ]
[ "$(cat "app/$deep/file")" = shop ]
yes 'hello, shop' | head -n 500000 | cmp - app/text
cmp t/noise app/noise
cmp t/zeros app/zeros
cmp t/utf16 app/utf16

# A tag at the very end of a large UTF-16 file is found.
printf '{\0{\0' >> t/utf16
code=0
"$PROGRAM" t answers other 2> err || code=$?
[ "$code" = 1 ]
grep -qF "utf16: has tags but isn't UTF-8" err

# A large answer goes through each kind of form, and a long list through json.
mkdir forms
echo '{{text | snake | upper}}' > forms/spelled
echo '{{text | xml | json | shell}}' > forms/quoted
echo '{{numbers | json}}' > forms/list
repeat() { yes "$1" | head -n 1000000 | tr -d '\n'; }
echo "{\"text\": \"$(repeat 'aB<')\", \"numbers\": [$(seq -s', ' 500000)], \"half\": \"\\ud83d\"}" > answers

"$PROGRAM" forms answers formed

echo "$(repeat A_B_ | head -c -1)" | cmp - formed/spelled
echo "'\"$(repeat 'aB&lt;')\"'" | cmp - formed/quoted
echo "[$(seq -s, 500000)]" | cmp - formed/list

# Many packages share their folders, and one is deeper than a path may be long.
package='packages/{{for p in packages}}{{p | folders}}'
mkdir -p "$package"
echo top > packages/README
ln -s ../README "$package/link"
echo "{\"packages\": [$(seq -f '"com.acme.n%g.api"' -s, 5000), \"$(seq -f 'part%g' -s. 800)\"]}" > answers

"$PROGRAM" packages answers nested

[ "$(find nested -type l | wc -l)" = 5001 ]
[ "$(cat nested/com/acme/n5000/api/link)" = top ]
[ "$(find nested/part1 -name link -printf %l)" = "$(printf '../%.0s' $(seq 800))README" ]

# Many copies of one folder clash. A package still meets what's in them, and the good link isn't reported.
copy='copies/{{for s in services}}{{s}}'
mkdir -p "$copy"
touch copies/api "$copy/cli" 'copies/{{module | folders}}'
ln -s api/cli copies/run
echo "{\"module\": \"api.cli\", \"services\": [$(yes '"api"' | head -n 100000 | paste -sd,)]}" > answers

code=0
"$PROGRAM" copies answers clashed 2> err || code=$?
[ "$code" = 1 ]
grep -qF '/cli: expands to "api/cli"' err
grep -qF 'stamp: 3 problems' err

# A very long line of block tags goes whole, unless it ends in text.
mkdir lines
tags=$(repeat '{{raw}} {{end raw}}')
printf '%s\n%s.\n' "$tags" "$tags" > lines/file

"$PROGRAM" lines answers bare

echo "$(repeat ' ')." | cmp - bare/file
