#!/bin/sh
# Runs the built program, $PROGRAM, on real files. It starts in an empty folder.
set -eu
project=$(dirname "$0")/..

# Every star here is already safe, so the bytes have to be the old writer's.
cat > safe.csv <<'END'
table,school,category,count
Reading,École Nord,Below,2
Reading,École Nord,Approaching,3
Reading,École Nord,Meets or exceeds,1200
Reading,"Birch, Upper",Below,4
Reading,"Birch, Upper",Approaching,2
Reading,"Birch, Upper",Meets or exceeds,0
Maths,Alder,Entered,43
END
"$PROGRAM" safe.csv --out tables.txt --explanation why.txt
python3 "$project/legacy/old_writer.py" safe.csv > old.txt
cmp old.txt tables.txt

# Only its owner can read the explanation, even if it replaces a file that anyone could.
chmod 644 why.txt
"$PROGRAM" safe.csv --out tables.txt --explanation why.txt
test "$(ls -l why.txt | cut -c1-10)" = -rw-------

# A link can't bring the explanation to the public name, whether or not its target exists yet.
for names in '--out link --explanation target' '--out target --explanation link'; do
  rm -f link target
  ln -s target link
  for attempt in missing present; do
    code=0
    "$PROGRAM" safe.csv $names 2> errors.txt || code=$?
    test "$code" = 2
    grep -q 'three different files' errors.txt
    test ! -s target
  done
done

# The percents can go to a pipe.
"$PROGRAM" safe.csv --out tables.txt --explanation why.txt --percents /dev/stdout | cat > piped.csv
grep -qx 'Reading,"Birch, Upper",Below,\*' piped.csv

# They can't be saved over another file by a hard or a symbolic link.
for target in safe.csv tables.txt why.txt; do
  cp "$target" before
  rm -f hard soft
  ln "$target" hard
  ln -s "$target" soft
  for link in hard soft; do
    code=0
    "$PROGRAM" safe.csv --out tables.txt --explanation why.txt --percents $link 2> errors.txt ||
      code=$?
    test "$code" = 2
    grep -q 'different files' errors.txt
    cmp before "$target"
  done
done
