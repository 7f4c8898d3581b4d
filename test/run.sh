#!/bin/sh
# Tests the output and exit codes of the built program, $PROGRAM. It runs in an empty folder.
set -eu

"$PROGRAM" 2026 --answers > first
"$PROGRAM" 2026 --answers > second
cmp first second
test "$(grep -c '^Week ' first)" = 53
test "$(grep -c "^It can't be done" first)" = 4

code=0
"$PROGRAM" 2027 --week 53 2> err || code=$?
test "$code" = 2
grep -q 'only 52 weeks' err

code=0
"$PROGRAM" 2027 > /dev/full 2> err || code=$?
test "$code" = 1
grep -q 'the output is incomplete' err

full_folder() { mkdir -p "$1/inside"; }
empty_folder() { mkdir "$1"; }
symbolic_link() { ln -s other "$1"; }

# A folder or a link in a picture's place fails the save, and is named. It isn't cleared away to make
# room, and the week's other picture stays.
for picture in riddle key; do
  for obstacle in full_folder empty_folder symbolic_link; do
    rm -rf blocked
    "$PROGRAM" 2027 --week 3 --out blocked > out
    rm "blocked/2027-W03-$picture.svg"
    $obstacle "blocked/2027-W03-$picture.svg"
    ls -Ai blocked > before
    code=0
    "$PROGRAM" 2027 --seed 5 --week 3 --out blocked > out 2> err || code=$?
    test "$code" = 1
    grep -q "2027-W03-$picture.svg" err
    ls -Ai blocked | cmp before -
  done
done

# A picture that's replaced keeps its permissions.
"$PROGRAM" 2027 --week 3 --out private > out
chmod 600 private/*
"$PROGRAM" 2027 --seed 5 --week 3 --out private > out
test "$(ls -l private | grep -c '^-rw-------')" = 2
