#!/bin/sh
# Tests the output and exit codes of the built program, $PROGRAM. It runs in an empty folder.
set -eu

# Runs a command, saves what it prints in the files out and err, and checks its exit code.
expect_exit() {
  expected_code=$1
  shift
  code=0
  "$@" > out 2> err || code=$?
  if [ "$code" != "$expected_code" ]; then
    echo "$*: expected exit code $expected_code, but got $code: $(cat err)"
    exit 1
  fi
}

expect_text() {
  grep -qF -- "$2" "$1" || { echo "expected '$2' in $1, but got: $(cat "$1")"; exit 1; }
}

mkdir d
for name in a1 a2 b1 b2 c; do echo "result $name" > "d/$name"; done
ln -s c d/latest
chmod 2770 d
inode=$(stat -c %i d/a1)

# Whatever the umask, those who can use the top folder can use what's made in it.
umask 077
expect_exit 0 "$PROGRAM" init d --limit 5
expect_exit 0 "$PROGRAM" balance d
test "$(stat -c %a d/@a@ d/.prefold d/.prefold/routes d/.prefold/lock | xargs)" = '2770 2770 660 660'

# A result is the same file after its move, with one name again. A symbolic link stays.
expect_exit 0 "$PROGRAM" find d/ a1
test "$(stat -c '%i %h' "$(cat out)")" = "$inode 1"
test -L d/latest

echo new > a3
expect_exit 0 "$PROGRAM" add d a3
expect_exit 0 "$PROGRAM" cat d a3
expect_text out new

# Other programs can take the same lock, to keep a step from running.
expect_exit 124 flock d/.prefold/lock timeout 1 "$PROGRAM" balance d

expect_exit 0 "$PROGRAM" remove d a3
expect_exit 1 "$PROGRAM" find d a3
expect_text err 'no such result'

# A result stays in its subfolder while a link has its name in the top one, even a dangling link.
ln -s nowhere d/a1
expect_exit 0 "$PROGRAM" init d --limit 50
expect_exit 0 "$PROGRAM" balance d
expect_exit 0 "$PROGRAM" find d a1 b1
test "$(xargs < out)" = 'd/@a@/a1 d/b1'
test -L d/a1

expect_exit 0 "$PROGRAM" --help
expect_text out usage
