#!/bin/sh
# Tests the output and exit codes of the built program, $PROGRAM. It runs in an empty folder.
set -eu

# Runs a command, saves what it prints in the files out and err, and checks its exit code.
expect_exit() {
  expected_code=$1
  shift
  code=0
  "$@" > out 2> err || code=$?
  if [ "$code" != "$expected_code" ]; then
    echo "$*: expected exit code $expected_code, but got $code: $(cat err)"
    exit 1
  fi
}

expect_text() {
  grep -qF -- "$2" "$1" || { echo "expected '$2' in $1, but got: $(cat "$1")"; exit 1; }
}

echo '{"streets": [{"id": "a", "from": "A", "to": "B", "meters": 5}]}' > town.json
expect_exit 0 "$PROGRAM" town.json --out graph.json
expect_text graph.json '"meters":5'

# However the export gets in, and whichever of its names --out has, the export is kept.
cp town.json original.json
ln -s town.json symbolic.json
ln town.json hard.json
for command in \
  '"$PROGRAM" town.json' \
  '"$PROGRAM" symbolic.json' \
  '"$PROGRAM" /dev/stdin < town.json' \
  '"$PROGRAM" < town.json' \
  '"$PROGRAM" 0<> town.json' \
  'cat town.json | "$PROGRAM"' \
  'cat town.json | "$PROGRAM" /dev/stdin' \
  'sed s/5/6/ town.json | "$PROGRAM"' \
  '"$PROGRAM" original.json'
do
  for name in town.json "$PWD/town.json" symbolic.json hard.json; do
    expect_exit 2 sh -c "$command"' --out "$1"' sh "$name"
    expect_text err "$name"
    cmp "$name" original.json
  done
done

# Devices and pipes are written in order, and so is a standard stream that goes to a file.
expect_exit 0 "$PROGRAM" town.json --out /dev/null
mkfifo pipe
timeout 60 cat pipe > piped.json &
expect_exit 0 "$PROGRAM" town.json --out pipe
wait
cmp piped.json graph.json

ln -s /dev/stdout stream
for name in /dev/stdout /dev/stderr /dev/fd/1 /dev/fd/2 stream; do
  echo earlier > log
  "$PROGRAM" town.json --out "$name" >> log 2>&1
  { echo earlier; cat graph.json; } | cmp - log
done

# A stream that goes to the export doesn't open the export to --out.
for name in town.json symbolic.json; do
  expect_exit 2 sh -c 'sed s/5/6/ town.json | "$PROGRAM" --out "$1" >> town.json' sh "$name"
  cmp town.json original.json
done

expect_exit 2 "$PROGRAM" missing
expect_text err 'no such file or folder'

expect_exit 0 "$PROGRAM" --help
expect_text out usage
