#!/bin/sh
# Tests the output and exit codes of the built program, $PROGRAM. It runs in an empty folder.
set -eu

# Runs a command, saves what it prints in the files out and err, and checks its exit code.
expect_exit() {
  expected_code=$1
  shift
  code=0
  "$@" > out 2> err || code=$?
  if [ "$code" != "$expected_code" ]; then
    echo "$*: expected exit code $expected_code, but got $code: $(cat err)"
    exit 1
  fi
}

expect_text() {
  grep -qF -- "$2" "$1" || { echo "expected '$2' in $1, but got: $(cat "$1")"; exit 1; }
}

printf 'v 0 0 1\nv 4 0 0\nv 0 5 0\nv -6 -7 0\nf 1 2 3\nf 4 1 3\nf 4 2 1\n' > tent.obj
expect_exit 0 "$PROGRAM" pack tent.obj tent.pmesh
expect_exit 0 "$PROGRAM" export tent.pmesh whole.obj
cmp tent.obj whole.obj

"$PROGRAM" pack - - < tent.obj | "$PROGRAM" export - - --budget 2 > coarse.obj
test "$(grep -c '^f' coarse.obj)" = 1

expect_exit 1 "$PROGRAM" export tent.pmesh none.obj --budget 0
test ! -e none.obj

# However a command reaches its input and its output, it sees just when they're one file.
expect_input_kept() {
  command=$1 original=$2 converted=$3
  cp "$original" input
  ln -sf input soft
  ln -f input hard
  for from in input soft hard /dev/stdin -; do
    for to in input ./input soft hard; do
      expect_exit 2 "$PROGRAM" "$command" "$from" "$to" < input
      expect_text err 'would overwrite the input'
      cmp input "$original"
    done

    # A copy of the input is refused only for what it holds.
    cp input twin
    expect_exit 2 "$PROGRAM" "$command" "$from" twin < input
    expect_text err "so $command won't replace it"
    cmp twin "$original"

    head -c 9 "$converted" > twin
    expect_exit 0 "$PROGRAM" "$command" "$from" twin < input
    cmp twin "$converted"
  done
}

expect_input_kept pack tent.obj tent.pmesh
expect_input_kept export tent.pmesh tent.obj

# A link doesn't hide what a file holds, and nor does sending standard output there.
cp tent.obj kept.obj
ln -s kept.obj link
expect_exit 2 "$PROGRAM" pack tent.obj link
expect_text err "link isn't a pmesh file"
expect_exit 2 sh -c '"$PROGRAM" pack tent.obj kept.obj >> kept.obj'
expect_exit 2 sh -c '"$PROGRAM" pack tent.obj link 1< kept.obj'
cmp kept.obj tent.obj

# Streams, pipes and devices are written without a look at what they hold.
ln -s /dev/stdout stream
for to in - /dev/stdout /dev/fd/1 stream; do
  cp tent.obj both
  "$PROGRAM" pack tent.obj "$to" >> both
  cat tent.obj tent.pmesh | cmp - both
  "$PROGRAM" pack tent.obj "$to" | cmp - tent.pmesh
done

echo earlier > log
"$PROGRAM" pack tent.obj /dev/stderr 2>> log
expect_text log earlier
expect_exit 0 "$PROGRAM" pack tent.obj /dev/null
mkfifo pipe
timeout 60 cmp pipe tent.pmesh &
expect_exit 0 "$PROGRAM" pack tent.obj pipe
wait $!

# A material's name needn't be UTF-8.
ivy=$(printf 'h\351dera')
{ echo "usemtl $ivy"; cat tent.obj; } | "$PROGRAM" pack - ivy.pmesh
expect_exit 0 "$PROGRAM" export ivy.pmesh - --two-sided "$ivy"
expect_text err 'added 3 back faces'
expect_exit 1 "$PROGRAM" export ivy.pmesh - --two-sided "$(printf 'h\350dera')"
expect_text err 'no material named "h\x{e8}dera"'

expect_exit 0 "$PROGRAM" --help
expect_text out usage
