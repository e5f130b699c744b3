#!/bin/sh
# Checks all that the built program prints when it refuses a folder or a save. A simulated machine
# can't show this, since only a real one enforces the limits in package.stet, and complains.

# Starts the game with no terminal. It has to end with status 1, and print just a line like $2.
check() {
  printed=$("$PROGRAM" --saves "$1" 2>&1 </dev/null)
  status=$?
  case "$status $(printf '%s\n' "$printed" | grep -c '') $printed" in
    "1 1 within-living-memory: "$2) ;;
    *) printf '%s: status %s\n%s\n' "$1" "$status" "$printed"; failed=1 ;;
  esac
}

refused() { check "$1" "$2. Use --no-save to play without saving."; }

refused no/../f "the folder no/../f can't be made: no such file or folder"

mkdir saves
ln -s ../outside.json saves/cemetery-1.json
refused saves "the save saves/cemetery-1.json is a link"

exit "${failed:-0}"
