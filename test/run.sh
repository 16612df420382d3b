#!/bin/sh
# Tests the output and exit codes of the built program, $PROGRAM. It runs in an empty folder.
set -eu

# Runs a command, saves what it prints in the files out and err, and checks its exit code.
expect_exit() {
  expected_code=$1
  shift
  code=0
  "$@" > out 2> err || code=$?
  if [ "$code" != "$expected_code" ]; then
    echo "$*: expected exit code $expected_code, but got $code: $(cat err)"
    exit 1
  fi
}

expect_text() {
  grep -qF -- "$2" "$1" || { echo "expected '$2' in $1, but got: $(cat "$1")"; exit 1; }
}

printf 'player Ana at 0,0 speed 5\nplayer Ben at 11,0 speed 5\npass Ana to Ben\n' > in
expect_exit 0 "$PROGRAM" in
expect_text err 'pass 1 (Ana to Ben): safe'
expect_text out '</svg>'

mv out printed.svg
expect_exit 0 "$PROGRAM" - -o saved.svg < in
cmp printed.svg saved.svg

# The exit code says which file is at fault, whatever is wrong with it and however the play comes.
ln -s loop loop
mkdir folder
for bad in nowhere/file in/file folder loop "$(printf '%0300d' 0)"; do
  for source in in -; do
    expect_exit 3 "$PROGRAM" "$source" -o "$bad" < in
    expect_text err "the SVG wasn't written"
  done

  expect_exit 2 "$PROGRAM" "$bad" -o saved.svg
  cmp printed.svg saved.svg
done

# The play is never lost, however it comes and whatever name the output gives it.
cp in kept
ln -s in soft
ln in hard
for name in in ./in folder/../in soft hard; do
  for command in '"$0" in' '"$0" soft' '< in "$0" -' '<> in "$0" -' 'cat in | "$0" -' \
    'cat in | "$0" /dev/stdin'; do
    expect_exit 2 sh -c "$command -o $name" "$PROGRAM"
    expect_text err 'the SVG would overwrite the play'
    cmp kept "$name"
  done
done

# Not even by way of a standard stream, which is added to if it leads to any other file.
expect_exit 2 sh -c '"$0" in -o /dev/stdout >> in' "$PROGRAM"
expect_text err 'the SVG would overwrite the play'
cmp kept in

# Another play isn't lost either, even one of the same size.
tr A Z < in > other
cp other kept
ln -s other other-soft
ln other other-hard
for name in other folder/../other other-soft other-hard; do
  expect_exit 2 "$PROGRAM" in -o "$name"
  expect_text err "passes: $name isn't a picture, so it wasn't replaced"
  cmp kept "$name"
done

# An empty file or a picture is replaced.
for held in '' '<svg'; do
  printf '%s' "$held" > other
  expect_exit 0 "$PROGRAM" in -o other
  cmp printed.svg other
done

# A pipe or a device is written to, and a standard stream is added to wherever it leads.
"$PROGRAM" in -o /dev/stdout 2> err | cmp printed.svg -
expect_exit 0 "$PROGRAM" in -o /dev/null
mkfifo pipe
timeout 10 cat pipe > piped &
expect_exit 0 "$PROGRAM" in -o pipe
wait
cmp printed.svg piped
for stream in /dev/stdout /dev/stderr /dev/fd/1 /dev/fd/2 /proc/self/fd/1 /proc/self/fd/2; do
  [ -e "$stream" ] || continue
  echo '<body>' > page
  "$PROGRAM" in -o "$stream" >> page 2>&1
  { echo '<body>'; cat printed.svg err; } | cmp - page
done

printf 'pass Ben to Ana when Ana receives\n' >> in
expect_exit 1 "$PROGRAM" in
expect_text err 'these cues wait on each other'

expect_exit 2 "$PROGRAM" missing
expect_text err 'no such file or folder'

expect_exit 0 "$PROGRAM" --help
expect_text out usage
