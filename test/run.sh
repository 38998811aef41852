#!/bin/sh
# Tests the output and exit codes of the built program, $PROGRAM. It runs in an empty folder.
set -eu

# Runs a command, saves what it prints in the files out and err, and checks its exit code.
expect_exit() {
  expected_code=$1
  shift
  code=0
  "$@" > out 2> err || code=$?
  if [ "$code" != "$expected_code" ]; then
    echo "$*: expected exit code $expected_code, but got $code: $(cat err)"
    exit 1
  fi
}

expect_text() {
  grep -qF -- "$2" "$1" || { echo "expected '$2' in $1, but got: $(cat "$1")"; exit 1; }
}

expect_no_warning() {
  if grep -q warning err; then echo "expected no warning, but got: $(cat err)"; exit 1; fi
}

mkdir -p m/a other
ln -s a m/alias
ln -s ../other m/elsewhere
expect_exit 3 "$PROGRAM" m
expect_text out 'Surveyed 2 folders and 1 folder link.'
expect_text out "/elsewhere/ -> $(pwd -P)/other"
expect_text err 'not surveyed: /elsewhere/ leads out of the mirror'
rm m/elsewhere
expect_exit 0 "$PROGRAM" m

# The name of a folder outside can't add a line to the report.
forged=$(printf 'x\nThey make no loop.')
mkdir -p trick "$forged"
ln -s "../$forged" trick/out
ln -s . trick/self
expect_exit 3 "$PROGRAM" trick
if grep -q '^They make no loop' out; then echo "a name forged a line"; exit 1; fi

# A kept address is read byte for byte, and can't add a line to a message.
mkdir bytes
stray=$(printf '\377')
ln -s . "bytes/$stray"
expect_exit 2 "$PROGRAM" bytes --keep "/$stray/"
expect_text err 'no choice would then end every loop'
expect_exit 1 "$PROGRAM" bytes --keep "/$forged"
[ "$(wc -l < err)" = 1 ] || { echo "an address forged a line"; exit 1; }

expect_exit 2 "$PROGRAM" missing
expect_text err 'no such file or folder'

# Nothing here leads to a folder, and the pipe mustn't be opened.
mkdir odd
mkfifo odd/pipe
ln -s pipe odd/to-pipe
ln -s itself odd/itself
ln -s "$(printf '%0300d' 0)" odd/too-long
expect_exit 0 "$PROGRAM" odd
expect_text out 'They make no loop.'

# Linux can't be asked about a link whose path is over 4,095 bytes, and the survey has to say so.
python3 -c '
import os
for name in ["deep"] + ["d" * 200] * 25:
    os.mkdir(name)
    os.chdir(name)
os.symlink("..", "up")'
expect_exit 3 "$PROGRAM" deep
expect_text out 'INCOMPLETE: 1 place'
expect_text err 'not surveyed: "deep/ddd'

# A loop in the part that was read doesn't make the survey complete.
ln -s . deep/self
expect_exit 3 "$PROGRAM" deep
expect_text out 'INCOMPLETE: 1 place'
expect_text out 'Exclude /self/ -> /'
rm -r deep

# The mirror is only read.
ln -s .. m/a/up
ls -lRA --full-time m > before
expect_exit 1 "$PROGRAM" m/
ls -lRA --full-time m | diff before -

# These counts match no link, which gets a warning unless the run ends with 2.
echo '9000 /pub/alias/app.tar' > counts
expect_exit 1 "$PROGRAM" m --counts counts
expect_text err 'check --base'

code=0
"$PROGRAM" m --counts counts > /dev/full 2> err || code=$?
[ "$code" = 2 ] || { echo "lost output gave exit code $code"; exit 1; }
expect_no_warning

# There may be more files of counts than can be open at once, and pipes that are filled in turn.
mkdir days
for day in $(seq 400); do printf '1 /alias/app.tar' > "days/$day"; done
mkfifo early late
timeout 60 sh -c 'yes 1 /alias/ | head -n 50000 > early; echo 7 /alias/ > late' &
(
  ulimit -n 100
  expect_exit 1 timeout 60 "$PROGRAM" m --counts early --counts late $(seq -f '--counts=days/%g' 400)
)
wait
expect_text out 'Requests affected: 0 of 50,407.'

# Two links at each of 13 levels give the last folder 16,383 addresses, which take 640 KiB of rules.
mkdir -p wide/0
for level in $(seq 13); do
  mkdir "wide/$level"
  ln -s "../$level" "wide/$((level - 1))/l"
  ln -s "../$level" "wide/$((level - 1))/r"
done
ln -s . wide/13/s
expect_exit 2 "$PROGRAM" wide --robots --counts counts
expect_text err 'the rules would pass the 500 KiB'
expect_no_warning
[ ! -s out ] || { echo "some of the rules were printed"; exit 1; }
expect_exit 1 "$PROGRAM" wide

# An error outranks an incomplete survey, since it leaves no answer at all.
ln -s ../other wide/elsewhere
expect_exit 2 "$PROGRAM" wide --robots
expect_text err 'not surveyed: /elsewhere/ leads out of the mirror'
