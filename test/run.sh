#!/bin/sh
# Tests the output and exit codes of the built program, $PROGRAM. It runs in an empty folder.
set -eu

# Runs a command, saves what it prints in the files out and err, and checks its exit code.
expect_exit() {
  expected_code=$1
  shift
  code=0
  "$@" > out 2> err || code=$?
  if [ "$code" != "$expected_code" ]; then
    echo "$*: expected exit code $expected_code, but got $code: $(cat err)"
    exit 1
  fi
}

expect_text() {
  grep -qF -- "$2" "$1" || { echo "expected '$2' in $1, but got: $(cat "$1")"; exit 1; }
}

printf 'P1 9 1 110000000' > old.pbm
printf 'P1 9 1 110000001' > new.pbm
expect_exit 0 "$PROGRAM" old.pbm old.pbm -o report
expect_exit 1 "$PROGRAM" old.pbm new.pbm -o report
expect_text out '1 px added, 0 px removed'

# A raw sheet in a pipe can't be read in parts.
mkfifo pipe
printf 'P4 9 1 \300\200' > pipe &
expect_exit 1 "$PROGRAM" old.pbm pipe -o report
expect_text out '1 px added, 0 px removed'

# A real disk may give a new file the inode of the one that was just removed.
for make in touch mkdir mkfifo 'ln -s ../old.pbm' 'ln -s nowhere' 'ln -s .revcloud/overlay.png'; do
  rm report/overlay.png
  $make report/overlay.png
  expect_exit 2 "$PROGRAM" old.pbm new.pbm -o report
  expect_text err "report/overlay.png: it has a report's name"
  rm -r report/overlay.png
  expect_exit 1 "$PROGRAM" old.pbm new.pbm -o report
done

# An edit in place makes a file mine, even if it keeps the size and the time.
for name in index.html overlay.png cloud-001.png; do
  cp -p "report/$name" original
  tr '\000<' '<\000' < original > marked
  cp marked "report/$name"
  touch -r original "report/$name"
  expect_exit 2 "$PROGRAM" old.pbm new.pbm -o report
  expect_text err "report/$name: it has a report's name"
  mv "report/$name" kept
  touch report/*
  expect_exit 1 "$PROGRAM" old.pbm new.pbm -o report
  cmp marked kept
done

# Only the built program is held to the limits in package.stet, which judge where a link leads.
ln -s ../old.pbm report/old.pbm
ln -s "$PWD/old.pbm" report/absolute.pbm
ln -s old.pbm report/chained.pbm
ln -s .. report/above
ln -s report/old.pbm through.pbm
ln -s report linked
for sheet in report/*.pbm report/above/old.pbm through.pbm linked/old.pbm; do
  for folder in report linked "$PWD/report/"; do
    expect_exit 1 "$PROGRAM" "$sheet" new.pbm -o "$folder"
    expect_text out '1 px added, 0 px removed'
    expect_exit 1 "$PROGRAM" new.pbm "$sheet" -o "$folder"
    expect_text out '0 px added, 1 px removed'
  done
done

expect_exit 2 "$PROGRAM" old.pbm missing -o report
expect_text err 'no such file or folder'

expect_exit 0 "$PROGRAM" --help
expect_text out usage
