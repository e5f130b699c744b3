#!/bin/sh
# Checks all that the built program prints when it refuses a folder or a save. A simulated machine
# can't show this, since only a real one enforces the limits in package.stet, and complains.

# Starts the game with no terminal. It has to end with status 1, and print just a line like $2.
check() {
  printed=$("$PROGRAM" --saves "$1" 2>&1 </dev/null)
  status=$?
  case "$status $(printf '%s\n' "$printed" | grep -c '') $printed" in
    "1 1 within-living-memory: "$2) ;;
    *) printf '%s: status %s\n%s\n' "$1" "$status" "$printed"; failed=1 ;;
  esac
}

refused() { check "$1" "$2. Use --no-save to play without saving."; }

# It only misses the terminal once it has made the folder, locked the save and read it.
accepted() {
  check "$1" "can't use the terminal: *"
  [ -f "$2/.cemetery-1.lock" ] || { echo "$1: it didn't use $2"; failed=1; }
}

mkdir a saves
echo mine >outside.json
echo mine >saves/beside.json
ln -s a linked
ln -s nothing dangling

# Neither of the game's files may be a link, wherever it leads, and nothing is touched.
for target in beside.json ../outside.json "$PWD/outside.json" nothing ../nothing . ../a \
    cemetery-1.json .cemetery-1.lock; do
  for name in cemetery-1.json .cemetery-1.lock; do
    ln -s "$target" "saves/$name"
    before=$(ls -A . a saves; readlink "saves/$name"; cat outside.json saves/beside.json)
    refused saves "the save saves/cemetery-1.json *is a link"
    after=$(ls -A . a saves; readlink "saves/$name"; cat outside.json saves/beside.json)
    [ "$before" = "$after" ] || { echo "$name -> $target: something changed"; failed=1; }
    rm -f saves/cemetery-1.json saves/.cemetery-1.lock
  done
done

# A path can only come back out of a folder that's there.
for way in no/.. no/./.. no//../ no/x/../.. a/no/.. a/../no/.. "$PWD/no/.." dangling/..; do
  for name in f f/ a; do
    refused "$way/$name" "the folder * can't be made: no such file or folder"
  done
done

refused outside.json/../f "the folder outside.json/../f can't be made: it isn't a folder"
refused a/../outside.json "the folder a/../outside.json can't be made: it isn't a folder"
if [ -e no ] || [ -e f ]; then echo "a refusal made a folder"; failed=1; fi

accepted linked a
for way in a/.. a/./.. a//../ linked/.. a/../a/.. "$PWD/a/.."; do
  for name in f f/ f/. f/g/h; do
    accepted "$way/$name" "$name"
    accepted "$way/$name" "$name"
    rm -rf f
  done
done

exit "${failed:-0}"
